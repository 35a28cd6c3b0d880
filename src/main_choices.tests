// Runs the command with --tables, --regroup and --smallest.
import server/scenarios { run_command }
import ./main {
  expect_nothing_saved, expect_sound_pages, refused, saved, sky, summary_of, summary_of_stripes,
  with_tool,
}
import ./printout { read_printout }

test "the teacher is told how many problems and answers her choices allow" with scenarios {
  with_tool(() => {
    (options, problem_count, answer_count) = each(
      ("-p multiply --tables 7", "19", "10"),
      ("-p add:100,subtract:100 --regroup never --smallest 10", "4,365", "99"),
      ("-p add:10000,subtract:10000 --regroup always", "81,728,748", "10,000"),
      ("--smallest 1", "380", "20"),
    )
    expect summary_of_stripes(["red", "blue"], options)
      == "2 problems, and 0 shards already filled. Crayons: blue, red.\nThese choices allow {problem_count} different problems, with {answer_count} different answers.\n"
  })
}

test "a second --problems, --tables or --regroup replaces the first" with scenarios {
  with_tool(() => {
    (options, problem_count, answer_count) = each(
      ("-p add -p divide --tables 2-5 --tables 7", 10, 10),
      ("-p add:11 --regroup never --regroup always", 17, 2),
    )
    expect summary_of_stripes(["red", "blue"], options).ends_with(
      "allow {problem_count} different problems, with {answer_count} different answers.\n"
    )
  })
}

test "one problem or one answer isn't plural" with scenarios {
  with_tool(() => {
    (options, allowed) = each(
      ("-p add:10000 --regroup never --smallest 4999", "2 different problems"),
      ("-p multiply --smallest 10", "1 different problem"),
    )
    expect summary_of_stripes(["red"], options)
      == "1 problem, and 0 shards already filled. Crayons: red.\nThese choices allow {allowed}, with 1 different answer.\n"
  })
}

test "the count of problems comes between the crayons and the notices" with scenarios {
  with_tool(() => {
    options = "-p multiply:12,multiply:5,divide --tables 12,4-5,5 --smallest 2"
    expect summary_of_stripes(["lightgray", "red", "rgb(206,206,206)"], options)
      == "3 problems, and 0 shards already filled. Crayons: gray, red.\nThese choices allow 75 different problems, with 34 different answers.\nMore than one of the picture's colors became gray.\n"
  })
}

test "a small shard gets a problem once the long numbers can't come up" with scenarios {
  with_tool(() => {
    body = "{sky}<rect x='20' y='20' width='6' height='6' fill='red'/>"
    expect summary_of("0 0 100 100", body, "-p divide:100")
      == "1 problem, and 1 shard already filled. Crayons: light blue.\n"
    expect summary_of("0 0 100 100", body, "-p divide:100 --tables 2")
      == "2 problems, and 0 shards already filled. Crayons: light blue, red.\nThese choices allow 100 different problems, with 100 different answers.\n"
  })
}

// Returns the different pairs of numbers that are printed beside the signs.
fn printed_numbers(options: Str) -> Set<Text> {
  expect run_command("flag.svg {options}").exit_code == 0
  expect_sound_pages()
  Set.of(read_printout(saved("sheet.svg")).shards.map(shard => {
    (left, _, right) = shard.problem()
    "{max(left, right)},{min(left, right)}"
  }))
}

test "the printed sheet has the chosen facts, and no others" with scenarios {
  with_tool(() => {
    (options, facts) = each(
      ("-p multiply --tables 7", "7,1 7,2 7,3 7,4 7,5 7,6 7,7 8,7 9,7 10,7"),
      ("-p divide --tables 7 --smallest 2", "14,7 21,7 28,7 35,7 42,7 49,7 56,7 63,7 70,7"),
      ("-p add:10 --regroup never --smallest 3", "3,3 4,3 4,4 5,3 5,4 6,3"),
      ("-p subtract:12 --regroup always --smallest 9", "10,9 11,9 12,9"),
    )
    expect printed_numbers("-n 12 {options}") == Set.of(facts.words().map(fact => "{fact}"))
  })
}

test "choices that can't be met are explained, and nothing is saved" with scenarios {
  with_tool(() => {
    (options, message) = each(
      (
        "-p multiply --tables 9-6",
        "--tables: \"9-6\" isn't a number from 1 to 100, or a rising range of them such as 7-9",
      ),
      ("--tables 7", "--tables needs multiply or divide in --problems"),
      ("-p divide --regroup never", "--regroup needs add or subtract in --problems"),
      ("-p multiply --tables 7,12", "these choices allow no problem for table 12"),
      ("-p multiply --tables 1-3 --smallest 2", "these choices allow no problem for table 1"),
      ("-p add:9 --regroup always", "these choices allow no problem for add:9"),
      ("-p multiply:12,divide --tables 12", "these choices allow no problem for divide:10"),
      ("-p divide --tables 12", "these choices allow no problem for table 12 or divide:10"),
      ("--smallest 10000", "these choices allow no problem for add:20 or subtract:20"),
    )
    expect run_command("flag.svg {options}") == refused(2, message)
    expect_nothing_saved()
  })
}

test "a malformed or out-of-range choice is a wrong command" with scenarios {
  with_tool(() => {
    option = each("--smallest=0", "--smallest=10001", "--smallest=x", "--regroup=some", "--tables=")
    outcome = run_command("flag.svg -p add,multiply {option}")
    expect outcome.exit_code == 2 and outcome.stderr.contains(option.cut('=').0)
    expect_nothing_saved()
  })
}

test "with too few answers, the teacher is told how many, and what to loosen" with scenarios {
  with_tool(() => {
    (options, given) = each(
      ("-p multiply --tables 9 --smallest 9", "--tables or --smallest"),
      ("-p add:11 --regroup always", "--regroup"),
    )
    expect run_command("flag.svg -n 1 {options}") == refused(
      1,
      "the picture needs 3 crayons, but these problems have only 2 answers, so raise a limit in --problems, or loosen {given}",
    )
  })
}
