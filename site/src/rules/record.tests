const good = Week { sugar: 28, night_carbon: 168 }

test "each trouble marks the leaves from its own threshold" {
  expect good.growth(:tippler) == :plump
  expect Week { ..good, sugar: 27 }.growth(:tippler) == :stunted
  expect Week { ..good, glare: 39 }.growth(:tippler) == :plump
  expect Week { ..good, glare: 40 }.growth(:tippler) == :scorched
  expect Week { ..good, sodden_hours: 99 }.growth(:tippler) == :plump
  expect Week { ..good, sodden_hours: 100 }.growth(:tippler) == :soggy
  expect Week { ..good, day_carbon: 83 }.growth(:tippler) == :plump
  expect Week { ..good, day_carbon: 84 }.growth(:tippler) == :floppy
  expect Week { ..good, thirsty_hours: 35 }.growth(:tippler) == :plump
  expect Week { ..good, thirsty_hours: 36 }.growth(:tippler) == :parched
}

test "the leaves show the cause, and not what followed from it" {
  expect Week { thirsty_hours: 168, glare: 90 }.growth(:moonjar) == :parched
  expect Week { day_carbon: 400, sodden_hours: 168 }.growth(:tippler) == :floppy
  expect Week { glare: 90 }.growth(:moonjar) == :scorched
}

test "a week with no breath at all isn't floppy" { expect Week {}.growth(:tippler) == :stunted }

test "just under a third of the carbon by day isn't floppy" {
  expect Week { ..good, night_carbon: 169, day_carbon: 84 }.growth(:tippler) == :plump
  expect Week { ..good, night_carbon: 169, day_carbon: 85 }.growth(:tippler) == :floppy
}
