// Generated operations, whose answers are compared with the slow model's.
import random
import server/scenarios
import ../main { answers, with_driver }
import ../model { Cell, Field, Model, Operation, Tag, Word, input_for, show_table }

type Runs = List<List<Operation>> where it.size <= 4

// Runs each batch of operations in a new process, and compares all the answers with the model's.
// The model is never reopened or compacted, so this also tests P5. The log starts with gaps between
// its identifiers.
fn compare_with_model(runs: [List<Operation>]) {
  var model = Model {
    cells: [
      Cell { tag: :a, id: 2, word: :p },
      Cell { tag: :a, id: 999_999_999, word: :q },
      Cell { tag: :a, id: 5, word: :r },
    ],
  }

  with_driver([("db/labels.log", "777908da put|a|2|p|999999999|q|5|r\n")], () => {
    for run in runs + [show_table] { expect answers(input_for(run)) == model.answer_all(run) }
  })
}

fn random_operation(edit rng: random.Rng) -> Operation {
  tag = Tag.all[rng.below(Tag.all.size)]
  words = List.filled_by(3, _ => Word.all[rng.below(Word.all.size)])
  field = Field.all.get(rng.below(6))  // Half the time, there's none.
  match rng.below(32) {
    0 => :compact
    1 => :get(tag)
    2 => :find(words[0])
    3 | 4 => :list
    5..=10 => :del(tag)
    11 => :assets
    12 => :assets_naming(words[0], field)
    13..=18 => :rename(words[0], words[1], field)
    19..=22 => :retag(tag, Tag.all[rng.below(Tag.all.size)])
    else => :put(tag, words[0], words[1], words[2])
  }
}

test "the driver agrees with a plain model" (runs: Runs) with scenarios { compare_with_model(runs) }

// Generated lists are short, and it takes many changes to scatter the free identifiers.
test "the driver agrees with the model through long runs" (seed: u32) with scenarios {
  var rng = random.new(seed)
  compare_with_model(List.filled_by(3, _ => List.filled_by(60, _ => random_operation(edit rng))))
}
