import ./rules/kinds { Kind }

// The numbers in a note that are followed by one of these words.
fn figures(note: Str, units: [Str]) -> List<Int> {
  words = note.replace(",", "").replace(".", "").split(' ').list()
  var found = List<Int>()
  for i in 1..words.size {
    if words[i - 1].to_int() is some(number) and units.has(words[i]) { found.push(number) }
  }

  found
}

type Tally = Int where 0 <= it <= 600

test "a note that gives carbon and sugar has six to each sugar, and makes none up" (
  night_carbon: Tally,
  day_carbon: Tally,
  sugar: Tally,
  kind: Kind,
) {
  trouble =
    each(Week {}, Week { glare: 40 }, Week { sodden_hours: 100 }, Week { thirsty_hours: 36 })
  week = Week { ..trouble, night_carbon, day_carbon, sugar }
  note = describe_week(week, kind)
  carbon = figures(note, ["carbon", "by"])
  if week.growth(kind) is :plump | :floppy {
    expect figures(note, ["sugar"]) == [sugar]
    expect carbon.sum() == max(night_carbon + day_carbon, 6 * sugar)
  } else {
    expect carbon.is_empty()
  }
}
