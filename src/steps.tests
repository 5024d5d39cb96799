// Random requests that write. They use few names, so that artists often get in each other's way.
import json { Json }
import random
import ./requests { Fields, latest, mine, writer }

pub data Spot { position: [F64; 3], rotation: [F64; 4] }
pub Spot is Json

pub type Value = flag(Bool) | number(json.Number) | text(Text) | numbers(List<F64>)
pub Value is Json { tag = :untagged }

pub type Op =
  | open
  | close
  | add
  | define
  | set
  | place
  | move
  | remove
  | revert
  | restore
  | sync
  | commit
  | record

pub data Parts is Json { placement: Bool, properties: List<Text> }

pub type Source = latest | own_session | revision(Int) | recorded(Text)

pub fn any_source(edit rng: random.Rng) -> Source {
  match rng.below(6) {
    0 => :latest
    1 => :own_session
    2 | 3 => :revision(rng.below(6))
    else => :recorded("t{rng.below(6)}")
  }
}

pub Source is Fields {
  fn members(self) -> Text {
    match self {
      :latest => latest
      :own_session => mine
      :revision(revision) => writer().put("revision", revision).members()
      :recorded(name) => writer().put("take", name).members()
    }
  }
}

// Each op uses only some of the fields.
pub data Step {
  op: Op,
  name: Text,
  other: Text?,  // A parent, or a second name to revert.
  prop: Text?,
  spot: Spot,
  changes: Map<Text, Value?>,
  only: Parts?,
  force: Bool,
  recorded: Text?,  // The take to open.
  new_take: Text,
  from: Source,
  names: List<Text>?,  // The names to restore.
}

fn maybe(edit rng: random.Rng, percent: Int, take text: Text) -> Text? {
  if rng.below(100) < percent { text } else { none }
}

pub fn any_spot(edit rng: random.Rng) -> Spot {
  n = List.filled_by(6, _ => F64(rng.below(19) - 9))
  Spot { position: [n[0], n[1], n[2]], rotation: [n[3], n[4], n[5], 3.0] }
}

// Each property has few values, so that two artists sometimes make the same change.
const choices: List<(Text, List<Text>)> = [
  ("tint", ["1", "1.0", "2", "12345678901234567890"]),
  ("note", [`""`, `"é\n"`, "true", "false", "[]", "[0.1,2]"]),
  ("bounds", ["[-1,-2,-3,3,2,1]", "[4,0,0,9,0.5,0.5]"]),
  ("scale", ["[2,0.5,3]", "[-1,4,1]"]),
  ("lens", ["[100,1.5,0.13,19.7]", "[45,2,1.7,33.3]"]),
  ("hidden", ["true", "false"]),
]

fn any_changes(edit rng: random.Rng) -> Map<Text, Value?> {
  var changes = Map<Text, Value?>()
  for (key, values) in choices {
    if rng.below(5) >= 2 { continue }
    changes[key] =
      json.decode<Value?>(if rng.below(4) == 0 { "null" } else { values[rng.below(values.size)] })
  }

  changes
}

// Any name can be a prop's, but the last two usually are.
pub fn any_step(edit rng: random.Rng) -> Step {
  likely: List<Op> = [:add, :add, :add, :set, :set, :set, :move, :move, :commit, :revert]
  ops = likely + likely + Op.all + Op.all.filter(it => it != :close)
  op = ops[rng.below(ops.size)]
  likely_prop = "n{4 + rng.below(2)}"
  keys = choices.map(((key, _)) => key).filter(_ => rng.below(2) == 0)
  Step {
    op,
    name: if op is :define and rng.below(4) > 0 { likely_prop } else { "n{rng.below(6)}" },
    other: maybe(edit rng, 70, "n{rng.below(6)}"),
    prop: maybe(edit rng, 35, likely_prop),
    spot: any_spot(edit rng),
    changes: any_changes(edit rng),
    only: if rng.below(2) == 0 {
      Parts { placement: rng.below(2) == 0, properties: keys }
    } else {
      none
    },
    force: rng.below(3) == 0,
    recorded: maybe(edit rng, 70, "t{rng.below(3)}"),
    new_take: "t{rng.below(6)}",
    from: any_source(edit rng),
    names: if rng.below(4) == 0 {
      none
    } else {
      List.filled_by(rng.below(3), _ => "n{rng.below(6)}")
    },
  }
}

// The properties of a new node.
pub fn Step.values(self) -> Map<Text, Value> {
  Map.of_pairs(@changes.filter_map((key, change) => (key, try change)))
}

pub fn Step.reverted_names(self) -> List<Text> {
  if @force and @other is some(other) { [@name, other] } else { [@name] }
}

// The request, in the session "s".
pub fn Step.line(self) -> Text {
  start = writer().put("op", @op.name).put("session", "s")
  request = match @op {
    :open => if @recorded is some(name) { start.put("take", name) } else { start }
    :close => start
    :add => start.raw_list("objects", [
      writer()
        .put("name", @name)
        .put("parent", @other)
        .put("prop", @prop)
        .put("position", @spot.position)
        .put("rotation", @spot.rotation)
        .put("properties", @values())
        .finish(),
    ])
    :define => start.put("name", @name).put("properties", @values())
    :set => start.put("name", @name).put("properties", @changes)
    :place =>
      start.put("name", @name).put("position", @spot.position).put("rotation", @spot.rotation)
    :move => start.put("name", @name).put("parent", @other)
    :remove => start.put("name", @name)
    :revert => {
      whole = start.put("names", @reverted_names())
      if @only is some(parts) { whole.put("only", parts) } else { whole }
    }
    :restore => {
      whole = start.object("from", writer(@from))
      if @names is some(names) { whole.put("names", names) } else { whole }
    }
    :sync | :commit => start.put("force", @force)
    :record => start.put("name", @new_take)
  }

  request.finish()
}
