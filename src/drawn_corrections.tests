// Draws what the lab and two inspectors do to two samples. After each step, what the inspectors are
// sent is compared with a plain model, in which each verdict remembers the sample as it was.
import calls { Edit }
import server/scenarios { TestClient, kill, start }
import ../share/verdict { Mark }
import ./helpers/bench { Bench, differences_sent, give }
import ./inspection
import ./main { play }
import ./state

// With two values of each, a sample is often corrected back.
data Look { is_ink: Bool = false, is_bare: Bool = false, is_red: Bool = false }

fn Look.parts(self) -> List<(Text, Text)> {
  [
    ("shade", if @is_ink { "Ink" } else { "Navy" }),
    ("fabric", if @is_bare { "" } else { "Twill" }),
    ("family", if @is_red { "Red" } else { "Blue" }),
  ]
}

type Who = pat | quin
type Which = first | second

type Action =
  | correct(Which, Look, is_far: Bool)
  | judge(Which, Who, Mark?)
  | remark(Which, Who)
  | restart

type Steps = List<Action> where it.size <= 24

data Given { mark: Mark, remark: Text, on: Look }

// The lists are in the order of `Who` and `Which`.
data Run {
  bench: Bench,
  inspectors: List<TestClient>,
  ids: List<Text>,
  looks: List<Look> = [Look {}, Look {}],
  given: Map<(Which, Who), Given> = Map(),
}

fn Run.act(edit self, action: Action) {
  match action {
    :correct(which, look, is_far) => {
      @bench.correct(@ids[Int(which)], it => {
        (it.shade, it.fabric) = (look.parts()[0].1, look.parts()[1].1)
        it.hue = if look.is_red { :red } else { :blue }
        it.reading = if is_far { 9 } else { 1 }
      })

      @looks[Int(which)] = look
    }
    :judge(which, who, pressed) => {
      give(@inspectors[Int(who)], @ids[Int(which)], pressed)
      remark = @given.swap_remove((which, who))?.remark else ""
      if pressed is some(mark) {
        @given[(which, who)] = Given { mark, remark, on: @looks[Int(which)] }
      }
    }
    :remark(which, who) => if edit @given.get((which, who)) is some(own) {
      longer = Edit.of(state.Remark(own.remark), "{own.remark}x")
      _ = @inspectors[Int(who)].send(Server.inspection.set_remark(@ids[Int(which)], longer))
      own.remark.add("x")
    }
    :restart => {
      kill()
      start([])
    }
  }
}

fn Run.compare(self, who: Who) {
  entries = @inspectors[Int(who)].send(Server.inspection.worklist()).entries
  var expected = List<Text>()
  for i, which in Which.all {
    own = @given.get((which, who))
    expect entries[i].cloth.mark == own?.mark and entries[i].remark == (own?.remark else "")
    for j, (part, was) in (own?.on else continue).parts() {
      now = @looks[i].parts()[j].1
      if was != now { expected.push("{which.name} {part}: {was} > {now}") }
    }
  }

  expect differences_sent(@inspectors[Int(who)]) == expected
}

// Pat starts with two verdicts, so that more of the drawn corrections matter.
test "what each inspector is told agrees with the model" (steps: Steps) with scenarios {
  set_time_limit(5m)
  play(() => {
    bench = Bench()
    inspectors = Who.all.map(who => bench.inspector(who.name))
    var run = Run { inspectors, ids: Which.all.map(which => bench.record(which.name, 1)), bench }
    for which in Which.all { run.act(:judge(which, :pat, :passed)) }
    for action in steps {
      run.act(action)
      for who in Who.all { run.compare(who) }
    }
  })
}
