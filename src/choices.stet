// All that the teacher chose about the problems: their kinds, and the focus that narrows them.
import ./focus { Focus, Table }
import ./pool { Pool }
import ./problems { Kind, Kinds, Operation }

// Each kind has at least one allowed problem, and so does each table.
pub type Choices { pub readonly kinds: Kinds, pub readonly focus: Focus }

pub fn Choices.new(take kinds: Kinds, take focus: Focus = Focus {}) -> Choices {
  with_tables = kinds.filter(kind => kind.operation.has_tables)
  if not focus.tables.is_empty() and with_tables.is_empty() { fail Conflict.unused_tables }
  if focus.regroup is not none and with_tables.size == kinds.size { fail Conflict.unused_regroup }

  empty_tables =
    focus.tables.filter(table => not with_tables.any(kind => focus.least() <= table <= kind.limit))
  empty_kinds = kinds.filter(kind => Pool { kind, focus }.is_empty())
  if not empty_tables.is_empty() or not empty_kinds.is_empty() {
    fail Conflict.no_problems(empty_tables, empty_kinds)
  }

  Choices { kinds, focus }
}

pub type Conflict = unused_tables | unused_regroup | no_problems(List<Table>, List<Kind>)

pub fn Conflict.message(self) -> Text {
  match self {
    :unused_tables => "--tables needs multiply or divide in --problems"
    :unused_regroup => "--regroup needs add or subtract in --problems"
    :no_problems(tables, kinds) => {
      names = tables.map(table => "table {table}")
        + kinds.map(kind => "{kind.operation.name}:{kind.limit}")
      "these choices allow no problem for {names.join(" or ")}"
    }
  }
}

// Each allowed problem is in just one of these, since a higher limit allows all that a lower does.
fn Choices.pools(self) -> List<Pool> {
  var pools = List<Pool>()
  for operation in Operation.all {
    alike = @kinds.filter(kind => kind.operation == operation)
    widest = alike.max_by(kind => kind.limit) else continue
    pools.push(Pool { kind: widest, focus: @focus })
  }

  pools
}

pub fn Choices.problem_count(self) -> Int { @pools().sum(pool => pool.problem_count()) }

pub fn Choices.answer_count(self) -> Int { Set.of(@pools().flat_map(pool => pool.answers())).size }
