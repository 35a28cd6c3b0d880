import ./printout { Wax }

fn for_css(text: Str) -> Crayon? { Paint.from_css(text)?.crayon }

test for_css {
  "Brown"            => :brown
  "darkgreen"        => :dark_green
  "#f00"             => :red
  "#00f"             => :blue
  "#008000"          => :green
  "#000"             => :black
  "gold"             => :yellow
  "skyblue"          => :light_blue
  "navy"             => :dark_blue
  "saddlebrown"      => :brown
  "dimgray"          => :gray
  "rgb(250,250,250)" => :white
  "url(#gradient)"   => none
  ""                 => none
}

// Grays, with those on each side of where black ends and where white begins.
test for_css {
  "#cccccc"   => :gray
  "#555555"   => :gray
  "#cecece"   => :gray
  "lightgray" => :gray
  "#50504f"   => :black
  "#505050"   => :gray
  "#e0e0df"   => :gray
  "#e0e0e0"   => :white
  "#c4c9d4"   => :gray
}

test "a strong color gets a colored crayon" { expect for_css("steelblue") == :blue }

// Between a gray and a strong color, with a spread of 17 to 79, any crayon may be the nearest.
test for_css {
  "#c4c9d5"   => :light_blue
  "#ffffee"   => :white
  "#000011"   => :black
  "slategray" => :gray
  "wheat"     => :peach
  "#4f7f9e"   => :gray
}

// CSS has no color called "peach".
test "a crayon's name means that crayon" {
  crayon = each(Crayon.all.filter(other => other != :peach))
  expect for_css(crayon.title.replace(" ", "")) == crayon
}

test "each crayon is the nearest to its own color" (crayon: Crayon) {
  expect nearest(crayon.color(), crayons_for(crayon.color())) == crayon
}

// Generated channels seldom differ by just the amounts at which the rule changes.
fn with_spread(spread: Int, level: u8, middle: u8, order: u8) -> colors.Color {
  low = Int(level) % (256 - spread)
  var channels = [low, low + Int(middle) % (spread + 1), low + spread]
  channels.swap(0, order % 3)
  channels.swap(1, 1 + order / 3 % 2)
  colors.rgb(u8(channels[0]), u8(channels[1]), u8(channels[2]))
}

test "a color that isn't a gray gets the nearest crayon that it may, however it's written" (
  level: u8,
  middle: u8,
  order: u8,
) {
  spread = each(17, 40, 79, 80, 110, 255)
  color = with_spread(spread, level, middle, order)
  (red, green, blue) = (color.red(), color.green(), color.blue())
  crayon = for_css(each("{color}", "rgb({red},{green},{blue})", "RGB({red} {green} {blue} / 50%)"))
    else panic("it's a color")

  allowed = Crayon.all.filter(other => spread < 80 or other is not :black | :gray | :white)
  expect allowed.has(crayon)
  expect allowed.all(other => difference(crayon.color(), color) <= difference(other.color(), color))
}

fn stand_in(text: Str, missing: [Crayon]) -> Crayon? {
  Paint.from_css(text)?.with_stand_in(Tub { missing: copy missing }).crayon
}

test stand_in {
  "darkgreen", [:dark_green]    => :green
  "#781818", [:dark_red]        => :brown
  "#a80010", [:dark_red]        => :red
  "#a80010", [:red, :dark_red]  => :brown
  "brown", [:brown]             => :dark_red
  "beige", [:white]             => :white
  "slategray", [:black, :white] => :gray
}

// A gray stays black, gray or white, though light blue is nearer to #cccccc than white is.
test stand_in {
  "#cccccc", [:gray]               => :white
  "#555555", [:gray]               => :black
  "black", [:black]                => :gray
  "black", [:black, :gray, :white] => :white
}

// These crayons aren't the nearest to their colors, so choosing afresh would change them.
test stand_in {
  "brown", [:peach]    => :brown
  "lavender", [:peach] => :lavender
  "#505050", [:peach]  => :gray
}

test "a strong color isn't given black, gray or white, even when they're all that's left" {
  colored = Crayon.all.filter(crayon => crayon is not :black | :gray | :white)
  expect stand_in("steelblue", colored.filter(crayon => crayon != :yellow)) == :yellow
  expect stand_in("steelblue", colored) == :blue
  expect stand_in("#4f7f9e", colored) == :gray
}

// The table in README.md.
const first_choices: [(Crayon, Crayon); 7] = [
  (:light_blue, :blue),
  (:turquoise, :blue),
  (:light_green, :green),
  (:lavender, :purple),
  (:pink, :red),
  (:peach, :orange),
  (:tan, :brown),
]

test "a pale crayon's first choice stands in for it, whatever else is missing" (
  is_missing: [Bool; 21],
) {
  (pale, first) = each(first_choices)
  missing =
    Crayon.all.filter(crayon => crayon == pale or (crayon != first and is_missing[Int(crayon)]))
  expect stand_in("{pale.color()}", missing) == first
}

test "a color keeps its crayon, or gets its first choice, or the nearest that it may have" (
  level: u8,
  middle: u8,
  order: u8,
  is_missing: [Bool; 21],
) {
  spread = each(0, 16, 17, 40, 79, 80, 110, 255)
  color = with_spread(spread, level, middle, order)
  missing = Crayon.all.filter(crayon => is_missing[Int(crayon)])
  usual = for_css("{color}") else panic("it's a color")
  crayon = stand_in("{color}", missing) else panic("it's a color")

  var allowed = Crayon.all.filter(other => other == :white or not missing.has(other))
  if spread <= 16 { allowed.retain(other => other is :black | :gray | :white) }
  if spread >= 80 {
    allowed.retain(other => other is not :black | :gray | :white)
  }

  if allowed.has(usual) or allowed.is_empty() {
    expect crayon == usual
    return
  }

  if first_choices.first_where(pair => pair.0 == usual and allowed.has(pair.1))
      is some((_, first)) {
    expect crayon == first
    return
  }

  expect allowed.has(crayon)
  expect allowed.all(other => difference(crayon.color(), color) <= difference(other.color(), color))
}

fn lacking(lists: [Text]) -> List<Crayon> {
  tub = Tub.without(lists)
  Crayon.all.filter(crayon => not tub.has(crayon))
}

test "case, order, repeats and spaces around commas don't matter, and lists add up" {
  expect lacking([]).is_empty()
  expect lacking(["peach,dark green"]) == [:dark_green, :peach]
  expect lacking([" DarkGreen , PEACH,dark green "]) == [:dark_green, :peach]
  expect lacking(["peach", "red,peach"]) == [:red, :peach]
  expect lacking(["White"]).is_empty()
}

test "each name in the legend means its crayon" {
  wax = each(Wax.all)
  expect Tub.without([wax.caption]).missing.map(crayon => crayon.name) == [wax.name]
}

test "an empty list or an unknown name is refused, and quoted as it was written" {
  (list, unknown) = each(
    ("", ""),
    (" ", ""),
    ("red,", ""),
    ("red,,blue", ""),
    ("peach, Salmon ", "Salmon"),
    ("red blue", "red blue"),
    ("dark_green", "dark_green"),
    ("peachpuff", "peachpuff"),
    ("#ff0000", "#ff0000"),
  )
  expect Tub.without(["tan", list]) fails UnknownCrayon { name: unknown }
}
