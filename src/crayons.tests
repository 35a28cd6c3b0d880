fn for_css(text: Str) -> Crayon? { Paint.from_css(text)?.crayon }

test for_css {
  "Brown"            => :brown
  "darkgreen"        => :dark_green
  "#f00"             => :red
  "#00f"             => :blue
  "#008000"          => :green
  "#000"             => :black
  "gold"             => :yellow
  "skyblue"          => :light_blue
  "navy"             => :dark_blue
  "saddlebrown"      => :brown
  "dimgray"          => :gray
  "rgb(250,250,250)" => :white
  "url(#gradient)"   => none
  ""                 => none
}

// Grays, with those on each side of where black ends and where white begins.
test for_css {
  "#cccccc"   => :gray
  "#555555"   => :gray
  "#cecece"   => :gray
  "lightgray" => :gray
  "#50504f"   => :black
  "#505050"   => :gray
  "#e0e0df"   => :gray
  "#e0e0e0"   => :white
  "#c4c9d4"   => :gray
}

test "a strong color gets a colored crayon" { expect for_css("steelblue") == :blue }

// Between a gray and a strong color, with a spread of 17 to 79, any crayon may be the nearest.
test for_css {
  "#c4c9d5"   => :light_blue
  "#ffffee"   => :white
  "#000011"   => :black
  "slategray" => :gray
  "wheat"     => :peach
  "#4f7f9e"   => :gray
}

// CSS has no color called "peach".
test "a crayon's name means that crayon" {
  crayon = each(Crayon.all.filter(other => other != :peach))
  expect for_css(crayon.title.replace(" ", "")) == crayon
}

test "each crayon is the nearest to its own color" (crayon: Crayon) {
  expect nearest(crayon.color(), crayons_for(crayon.color())) == crayon
}

// Generated channels seldom differ by just the amounts at which the rule changes.
fn with_spread(spread: Int, level: u8, middle: u8, order: u8) -> colors.Color {
  low = Int(level) % (256 - spread)
  var channels = [low, low + Int(middle) % (spread + 1), low + spread]
  channels.swap(0, order % 3)
  channels.swap(1, 1 + order / 3 % 2)
  colors.rgb(u8(channels[0]), u8(channels[1]), u8(channels[2]))
}

test "a color that isn't a gray gets the nearest crayon that it may, however it's written" (
  level: u8,
  middle: u8,
  order: u8,
) {
  spread = each(17, 40, 79, 80, 110, 255)
  color = with_spread(spread, level, middle, order)
  (red, green, blue) = (color.red(), color.green(), color.blue())
  crayon = for_css(each("{color}", "rgb({red},{green},{blue})", "RGB({red} {green} {blue} / 50%)"))
    else panic("it's a color")

  allowed = Crayon.all.filter(other => spread < 80 or other is not :black | :gray | :white)
  expect allowed.has(crayon)
  expect allowed.all(other => difference(crayon.color(), color) <= difference(other.color(), color))
}
