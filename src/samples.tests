// Small shops for other modules' tests.
import json { Json }
import random
import ./input
import ./shop { Shop }

pub data ShopFile is Json {
  ring: RingFile,
  swap_minutes: Int,
  operator_away: List<AwayFile>,
  tools: List<ToolFile>,
  jobs: List<JobFile>,
}

pub data RingFile { pockets: Int, out_of_service: List<Int> }
pub data AwayFile { from: Int, to: Int }
pub data ToolFile { name: Text, wide: Bool, life: Int, cutters: List<CutterFile> }
pub data CutterFile { remaining: Int, pocket: Int? }
pub data JobFile { name: Text, minutes: Map<Text, Int> }

// A shop with an empty ring, where each job is a word. Each letter is a tool that cuts for 10
// minutes and never wears out. Capitals are wide. A swap takes a minute.
pub fn lettered(pockets: Int, jobs: [Str], away: [(Int, Int)] = []) -> Shop {
  letters = Set.of(jobs.join("").char_list()).keys()
  input.read_shop(json.encode(ShopFile {
    ring: RingFile { pockets, out_of_service: [] },
    swap_minutes: 1,
    operator_away: away.map(((from, to)) => AwayFile { from, to }),
    tools: letters.map(letter => {
      ToolFile { name: "{letter}", wide: letter is 'A'..='Z', life: 100_000, cutters: [] }
    }),
    jobs: List.filled_by(jobs.size, at => {
      JobFile { name: "job{at}", minutes: Map.of(jobs[at].char_list(), letter => ("{letter}", 10)) }
    }),
  }))
}

// A shop with a tight ring, wide and worn cutters, and absences. Some jobs may not fit.
pub fn random_shop(seed: u32, most_jobs: Int) -> ShopFile {
  var rng = random.new(seed)
  pockets = rng.between(1, 12)
  all_pockets = List.filled_by(pockets, at => at + 1)
  out_of_service =
    rng.sample(all_pockets, if rng.chance(0.3) { rng.below(pockets / 3 + 1) } else { 0 })

  var free = all_pockets.filter(pocket => not out_of_service.has(pocket))
  var tools = List<ToolFile>()
  for number in 0..rng.between(1, 12) {
    var tool = ToolFile {
      name: "t{number}",
      wide: rng.chance(0.3),
      life: rng.between(8, 40),
      cutters: [],
    }

    for _ in 0..rng.below(4) {
      var cutter = CutterFile { remaining: rng.between(0, tool.life), pocket: none }
      pocket = rng.between(1, pockets)
      covered = all_pockets.filter(other => {
        other == pocket or (tool.wide and [1, pockets - 1].has((other - pocket).abs()))
      })

      if covered.all(other => free.has(other)) {
        cutter.pocket = pocket
        free.retain(other => not covered.has(other))
      }

      tool.cutters.push(cutter)
    }

    tools.push(tool)
  }

  var jobs = List<JobFile>(), operator_away = List<AwayFile>()
  for number in 0..rng.between(1, most_jobs) {
    var minutes = Map<Text, Int>()
    for tool in rng.sample(tools, rng.between(1, pockets / 3 + 1)) {
      minutes[tool.name] = rng.between(1, tool.life + 2)
    }

    jobs.push(JobFile { name: "job{number}", minutes })
  }

  for _ in 0..rng.below(5) {
    from = rng.below(200)
    operator_away.push(AwayFile { from, to: from + rng.between(1, 80) })
  }

  ring = RingFile { pockets, out_of_service }
  ShopFile { ring, swap_minutes: rng.below(3), operator_away, tools, jobs }
}
