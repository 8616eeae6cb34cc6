// Runs the program beside the model, on logs that are made up at random.
import server/scenarios
import ./blend { Blend }
import ./entry
import ./finding { Verdict }
import ./layer { Layer }
import ./model { Scoop, Tally }
import ./model_log { ModelLog }
import ./model_mistakes { Mistake, wrong_lines }
import ./model_report { expected_report }
import ./plant { Plant }
import ./tool { refused, run_tool }

type SmallAllowance = Int where 0 <= it <= 25

type Program { plant: Plant = Plant("bad"), lines_read: Size = 0 }

type Trial { log: ModelLog, has_rework: Bool, has_skims: Bool, program: Program = Program {} }

fn tally(blend: Blend) -> Tally {
  Map.of(blend.by_lot.keys(), lot => (lot, Int(blend.grams_of(lot))))
}

fn Program.catch_up(edit self, lines: [Text]) {
  for line in lines[@lines_read..] {
    @plant.apply(entry.parse(line) else panic("the line isn't blank")) catch e {
      panic("{line}: {e.reason}")
    }
  }

  @lines_read = lines.size
}

fn Program.layers_in(self, name: Str) -> List<Layer> {
  :silo(silo) = @plant.floor.units[@plant.floor.positions[name]] else panic("that's a silo")
  silo.layers.into_list()
}

fn lots_in(layers: [Layer]) -> Tally {
  var lots = Blend()
  for layer in layers { layer.add_to(edit lots) }
  tally(lots)
}

fn Program.bottom_of(edit self, lines: [Text], name: Str) -> Tally {
  @catch_up(lines)
  lots_in(@layers_in(name).first_items(1))
}

fn Program.top_of(edit self, lines: [Text], name: Str) -> Tally {
  @catch_up(lines)
  lots_in(@layers_in(name).last_items(1))
}

fn Program.left_in(edit self, lines: [Text], first_bag: Int) -> Tally {
  @catch_up(lines)
  line = @plant.bags.line_from(first_bag) else panic("it's filled")
  tally(line.contents)
}

fn Trial.new(
  seed: u32,
  allowance: Int,
  has_transfers: Bool,
  has_rework: Bool,
  has_skims: Bool,
) -> Trial {
  Trial { log: ModelLog(seed, allowance, has_transfers), has_rework, has_skims }
}

fn Trial.play(edit self, rounds: Int) {
  for round in 0..rounds {
    for _ in 0..3 { @log.step((lines, silo) => @program.bottom_of(lines, silo)) }

    if @log.make_batch(if round % 2 == 0 { "M1" } else { "M2" }) is some(scoop) {
      @catch_up([scoop])
    }

    @catch_up(@log.pack())
    if @has_rework and round % 3 == 0 { @catch_up(@log.rework()) }
    if @has_rework and round % 4 == 3 {
      @log.empty_bags((lines, first_bag) => @program.left_in(lines, first_bag))
    }

    if @has_skims { @log.skim((lines, silo) => @program.top_of(lines, silo)) }
  }

  @log.bring_up_to_date()
  @catch_up([])
}

fn Trial.catch_up(edit self, scoops: [Scoop]) {
  @program.catch_up(@log.lines)
  for scoop in scoops {
    @log.settle(scoop, tally(@program.plant.batches[scoop.batch].unbagged))
  }
}

fn Trial.check_verdict(self, verdict: Verdict, batches: [Text], is_exact: Bool) {
  may_be_bad = batches.any(batch => @log.model.batches[batch].may_be_bad)
  expect (verdict == :affected)
    == batches.any(batch => @log.model.batches[batch].ingredients.has("bad"))
  if may_be_bad { expect verdict != :clear }
  if is_exact and not may_be_bad { expect verdict == :clear }
}

test "agrees with a model that follows every gram" (
  seed: u32,
  allowance: SmallAllowance,
  has_transfers: Bool,
  has_rework: Bool,
  has_skims: Bool,
) {
  var trial = Trial(seed, allowance, has_transfers, has_rework, has_skims)
  trial.play(40)
  plant = trial.program.plant
  model = trial.log.model

  // A layer that goes into a second silo is suspect as a whole, which errs on the safe side.
  is_exact = allowance == 0 or not has_transfers
  expect plant.batches.keys() == model.batches.keys()
  for name, batch in plant.batches {
    expect tally(batch.mix.lots) == model.batches[name].ingredients
    expect tally(batch.unbagged) == model.batches[name].unbagged
    trial.check_verdict(batch.finding().verdict(allowance), [name], is_exact)
  }

  var listed = List<Int>()
  for verdict in Verdict.all {
    for range in plant.bags.lists(allowance).for_verdict(verdict) {
      for bag in range.first..=range.last {
        listed.push(bag)
        trial.check_verdict(verdict, model.bags[bag], is_exact)
      }
    }
  }

  expect listed.sorted() == model.bags.keys().filter(bag => not model.emptied.has(bag)).sorted()
  for lot in ["bad", "x", "y"] {
    expect plant.delivered.grams_of(lot) == (model.delivered.get(lot) else 0)
    expect plant.floor.contents().grams_of(lot) == model.in_equipment(lot)
    expect plant.bags.contents().grams_of(lot) == (model.bagged.get(lot) else 0)
    expect plant.scrapped.grams_of(lot) == (model.scrapped.get(lot) else 0)
    expect plant.floor.waste.grams_of(lot) == (model.waste.get(lot) else 0)
  }
}

fn as_log(lines: [Text]) -> Text { lines.join("\n") + "\n" }

type Rounds = Int where 1 <= it <= 40

test "a generated log gets the model's report, word for word" (
  seed: u32,
  allowance: SmallAllowance,
  has_transfers: Bool,
  has_rework: Bool,
  has_skims: Bool,
  rounds: Rounds,
) with scenarios {
  var trial = Trial(seed, allowance, has_transfers, has_rework, has_skims)
  trial.play(rounds)
  result = run_tool("--lot bad --mingling {allowance}g", input: as_log(trial.log.lines))
  if trial.log.model.delivered.has("bad") {
    expect (result.exit_code, result.stderr) == (0, "")
    expect result.stdout.lines().map(line => line.words().list().join(" "))
      == expected_report(trial.log.model)
  } else {
    expect result == refused(1, "the log has no delivery of lot bad")
  }
}

test "a generated log with one wrong line is refused at that line" (
  seed: u32,
  has_transfers: Bool,
  has_rework: Bool,
  has_skims: Bool,
  rounds: Rounds,
) with scenarios {
  var trial = Trial(seed, 0, has_transfers, has_rework, has_skims)
  trial.play(rounds)
  for mistake in Mistake.all {
    var found = wrong_lines(edit trial.log, mistake)
    while found is none {
      trial.play(2)
      found = wrong_lines(edit trial.log, mistake)
    }

    at = trial.log.lines.size
    trial.play(2)
    for wrong in found else panic("the loop found them") {
      input = as_log(trial.log.lines[..at] + [wrong.line] + trial.log.lines[at..])
      expect run_tool("--lot bad --mingling 0g", input: input)
        == refused(1, "line {at + 1}: {wrong.reason}")
    }
  }
}
