// Compares all that's printed with a model that works the other way round. It chooses a path first,
// walks it a degree at a time in floats, and then writes the program that should cut it, and the
// report that should come of that. It's in model/, and calls none of the checker's code.
import server/scenarios { run_command }
import ./command/tool { with_tool }
import ./messages
import ./model/codes { Unit }
import ./model/compare { expect_lines }
import ./model/options { Options, ToleranceOption }
import ./model/steps { CamStep, Coordinate, Step }
import ./model/writer { Model }

fn expect_agreement(model: Model) {
  expected = model.expected
  with_tool(() => {
    result = run_command(model.options.arguments(), input: model.program.text)
    expect_lines(result.stdout, expected.report(model.options))
    expect_lines(result.stderr, expected.problems)
    expect result.exit_code == if expected.problems.is_empty() { 0 } else { 1 }
  })
}

table Ending   | text: Str {
  missing      | ""
  m2           | "M2"
  m30          | "M30\n"
  percent_sign | "%\n"
}

type Steps = List<Step> where it.size <= 12

test "the report matches a path that was walked step by step" (
  steps: Steps,
  tolerance: ToleranceOption,
  shown: Unit,
  moves_only: Bool,
  is_opened: Bool,
  ending: Ending,
) with scenarios {
  var model = Model.new(Options { tolerance, shown, moves_only })
  model.program.end_line(if is_opened { "%" } else { "" })
  model.program.end_line("G0")
  for step in steps { model.take_step(step) }
  model.program.text += ending.text
  if is_opened and ending is :missing {
    model.expected.add_problem(model.program.line - 1, messages.cut_off)
  }

  expect_agreement(model)
}

type CamSteps = List<CamStep> where it.size <= 30
type Mistakes = Int where 0 <= it <= 20

// The first `mended` lines that would stop the path are left blank, so that it gets further.
test "a CAM program's report matches the model, as far as its first mistake" (
  steps: CamSteps,
  home: [Coordinate; 3]?,
  mended: Mistakes,
  shown: Unit,
  moves_only: Bool,
) with scenarios {
  var model = Model.new(Options { shown, moves_only, home }), blanked = 0
  model.program.end_line("G0")
  for step in steps {
    var next = copy model
    next.take_cam_step(step)
    if model.expected.stopped_at is not none {
      model.program = next.program
    } else if next.mistake is not none and blanked < mended {
      blanked += 1
      model.program.end_line()
    } else if next.mistake is some(reason) {
      model.expected.add_problem(model.program.line, reason)
      model.expected.stopped_at = model.program.line
      model.program = next.program
    } else {
      model = next
    }
  }

  expect_agreement(model)
}
