// Writes the JSON for the cases in this folder, which each run the whole command. A field that a
// case doesn't give is left out of the text, so that the command's own default applies.
import /src/minutes { Minutes, show }

fn field(name: Str, value: Text?) -> Text? { "\"{name}\": {try value}" }

fn object(fields: [Text?]) -> Text { "\{{fields.filter_map(each => each).join(", ")}}" }

fn array(items: [Text]) -> Text? {
  if items.is_empty() { none } else { "[{items.join(", ")}]" }
}

pub data Input {
  pockets: Int,
  out_of_service: List<Int> = [],
  swap_minutes: Minutes? = none,
  away: List<Text> = [],
  tools: List<Text>,
  jobs: Text,
}

pub fn Input.json(self) -> Text {
  broken = array(@out_of_service.map(pocket => "{pocket}"))
  object([
    field("ring", object([field("pockets", "{@pockets}"), field("out_of_service", broken)])),
    field("swap_minutes", @swap_minutes.map(minutes => show(minutes))),
    field("operator_away", array(@away)),
    field("tools", array(@tools)),
    field("jobs", "[{@jobs}]"),
  ])
}

pub fn absence(from: Minutes, to: Minutes, period: Str? = none) -> Text {
  every = field("every", period.map(word => "\"{word}\""))
  object([field("from", show(from)), field("to", show(to)), every])
}

pub fn cutter(remaining: Int, pocket: Int? = none) -> Text {
  object([field("remaining", "{remaining}"), field("pocket", pocket.map(number => "{number}"))])
}

// Unless it lists its cutters, it has a new one on the shelf.
pub fn tool(name: Str, life: Int, cutters: [Text] = [], wide: Bool = false) -> Text {
  object([
    field("name", "\"{name}\""),
    field("wide", if wide { "true" } else { none }),
    field("life", "{life}"),
    field("cutters", array(cutters)),
  ])
}

// A tool whose one cutter is new, and in the ring.
pub fn tool_in_ring(name: Str, life: Int, pocket: Int, wide: Bool = false) -> Text {
  tool(name, life, [cutter(life, pocket)], wide)
}

pub const mill: Text = tool_in_ring("mill", 100, pocket: 1)
pub const drill: Text = tool("drill", 50)

pub fn face_drill_and_tap(life: Int) -> List<Text> {
  [tool_in_ring("face", life, pocket: 1), tool("drill", life), tool("tap", life)]
}

pub const wide_face_and_bore: List<Text> = [
  tool_in_ring("face", 900, pocket: 1, wide: true),
  tool("bore", 900, wide: true),
]

pub const nights: Text = absence(480, 1440, "day")
pub const weekends: Text = absence(7200, 10_080, "week")
pub const gone_after_an_hour: List<Text> = [absence(60, 780, "day"), absence(780, 1500, "day")]
