import ./rules/climb { Climb }
import ./rules/crag { Crag }

test "every example can be climbed" {
  for example in Example.all { expect Climb.of(Crag(example.plan())) is not none }
}
