// Runs the command to see which crayons a picture's colors get, and what the teacher is told.
import random
import server/scenarios { run_command, write_file }
import ./crayons { Crayon }
import ./main { flag, saved, sky, summary_of, summary_of_stripes, with_tool }
import ./printout { Wax, read_printout }

test "each crayon's name in the legend matches its swatch, and the picture's color" with scenarios {
  expect Wax.all.map(wax => wax.name) == Crayon.all.map(crayon => crayon.name)
  with_tool(() => {
    for wax in Wax.all {
      name = wax.caption.trim_prefix("leave ")
      expect summary_of_stripes([wax.css])
        == "1 problem, and 0 shards already filled. Crayons: {name}.\n"
      expect read_printout(saved("sheet.svg")).crayons.map(crayon => (crayon.words[1], crayon.fill))
        == [(wax.caption, wax.swatch)]
    }
  })
}

test "a gray elephant is gray in the legend and on the key" with scenarios {
  with_tool(() => {
    grass = "<rect y='80' width='100' height='20' fill='green'/>"
    elephant = "<polygon fill='#cccccc' points='10,70 12,35 25,22 45,28 80,30 90,45 88,80 74,80 72,62 50,62 48,80 34,80 32,52 22,48 20,70'/>"
    expect summary_of("0 0 100 100", "{sky}{grass}{elephant}")
      == "4 problems, and 0 shards already filled. Crayons: gray, green, light blue.\n"

    key = read_printout(saved("key.svg"))
    expect key.crayons.first_where(crayon => crayon.words[1] == "gray")?.fill == "#969696"
    expect key.shards.map(shard => shard.fill).sorted()
      == ["#229c3a", "#969696", "#9bd4f5", "#9bd4f5"]
  })
}

test "a gray speck comes filled with gray" with scenarios {
  with_tool(() => {
    speck = "<rect x='20' y='20' width='2' height='2' style='fill:#ccc'/>"
    expect summary_of("0 0 100 100", "{sky}{speck}")
      == "1 problem, and 1 shard already filled. Crayons: light blue.\n"
    expect read_printout(saved("sheet.svg")).shards.map(shard => shard.fill).sorted()
      == ["#969696", "none"]
  })
}

test "the list of crayons keeps grays and colors apart" with scenarios {
  with_tool(() => {
    (left, right, crayons) = each(
      ("#555555", "brown", "brown, gray"),
      ("#4f4f4f", "#dfdfdf", "black, gray"),
      ("#505050", "#e0e0e0", "gray, white"),
      ("#c4c9d4", "#c4c9d5", "gray, light blue"),
      ("steelblue", "gray", "blue, gray"),
    )
    expect summary_of_stripes([left, right])
      == "2 problems, and 0 shards already filled. Crayons: {crayons}.\n"
  })
}

test "a color's name may get another crayon than its number" with scenarios {
  with_tool(() => {
    expect summary_of_stripes(["brown", "#a52a2a", "lavender", "#e6e6fa"])
      == "4 problems, and 0 shards already filled. Crayons: brown, dark red, lavender, white.\n"
  })
}

test "two opacities of a color count as two colors" with scenarios {
  with_tool(() => {
    expect summary_of_stripes(["#ff0000", "blue", "#ff000080"])
      == "3 problems, and 0 shards already filled. Crayons: blue, red.\nMore than one of the picture's colors became red.\n"
  })
}

test "the teacher is told when two colors share a crayon" with scenarios {
  with_tool(() => {
    write_file("reds.svg", flag.replace("blue", "#e01010"))
    expect run_command("reds.svg -n 3").stdout
      .ends_with("Crayons: red, white.\nMore than one of the picture's colors became red.\n")
  })
}

test "the teacher is told when two grays share a crayon" with scenarios {
  with_tool(() => {
    expect summary_of_stripes(["lightgray", "red", "rgb(206,206,206)"])
      == "3 problems, and 0 shards already filled. Crayons: gray, red.\nMore than one of the picture's colors became gray.\n"
  })
}

test "the teacher is told when a pale shape disappears into the bare paper" with scenarios {
  with_tool(() => {
    expect summary_of(
      "0 0 3 2",
      "<rect width='1' height='2' fill='beige'/><rect x='2' width='1' height='2' fill='red'/>",
    )
      == "2 problems, and 0 shards already filled. Crayons: red, white.\nMore than one of the picture's colors became white.\n"
  })
}

test "bare paper gives the same notices as a white shape in its place" (
  is_painted: [Bool; 3],
  seed: Int,
) with scenarios {
  var rng = random.new(seed)
  fills = List.filled_by(3, _ => ["white", "beige", "#eee", "red", "#e01010"][rng.below(5)])
  with_tool(() => {
    var bare = "<rect x='3' width='1' height='2' fill='blue'/>", painted = copy bare
    for x, fill in fills {
      stripe = "<rect x='{x}' width='1' height='2' fill='{if is_painted[x] { fill[..] } else { "white" }}'/>"
      painted.add(stripe)
      if is_painted[x] { bare.add(stripe) }
    }

    expect summary_of("0 0 4 2", bare) == summary_of("0 0 4 2", painted)
  })
}
