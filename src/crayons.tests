fn for_css(text: Str) -> Crayon? { Paint.from_css(text)?.crayon }

test for_css {
  "Brown"            => :brown
  "darkgreen"        => :dark_green
  "#f00"             => :red
  "#00f"             => :blue
  "#008000"          => :green
  "#000"             => :black
  "gold"             => :yellow
  "skyblue"          => :light_blue
  "navy"             => :dark_blue
  "saddlebrown"      => :brown
  "dimgray"          => :gray
  "rgb(250,250,250)" => :white
  "url(#gradient)"   => none
  ""                 => none
}

// Grays, with those on each side of where black ends and where white begins.
test for_css {
  "#cccccc"   => :gray
  "#555555"   => :gray
  "#cecece"   => :gray
  "lightgray" => :gray
  "#50504f"   => :black
  "#505050"   => :gray
  "#e0e0df"   => :gray
  "#e0e0e0"   => :white
  "#c4c9d4"   => :gray
}

test "a strong color gets a colored crayon" { expect for_css("steelblue") == :blue }

test "each crayon is the nearest to its own color" (crayon: Crayon) {
  expect nearest(crayon.color()) == crayon
}
