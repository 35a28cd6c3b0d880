fn for_css(text: Str) -> Crayon? { Paint.from_css(text)?.crayon }

test for_css {
  "Brown"            => :brown
  "darkgreen"        => :dark_green
  "#f00"             => :red
  "#00f"             => :blue
  "#008000"          => :green
  "#000"             => :black
  "gold"             => :yellow
  "skyblue"          => :light_blue
  "navy"             => :dark_blue
  "saddlebrown"      => :brown
  "dimgray"          => :gray
  "rgb(250,250,250)" => :white
  "url(#gradient)"   => none
  ""                 => none
}

test "each crayon is the nearest to its own color" (crayon: Crayon) {
  expect nearest(crayon.color()) == crayon
}
