// One plant, and what an hour does to it.
import json { Json }
import ./air { Air }
import ./calendar { Hour, weeks_a_season }
import ./carbon { Carbon, Harvest, carbon_per_sugar }
import ./kinds { Kind }
import ./pores { Pores }
import ./record { Controls, Growth, Week }
import ./water { Water }

// A rosette flowers once it has had this many plump weeks.
pub const weeks_to_flower = 9

// What happened in one hour, and how it left the plant.
pub data Reading {
  air: Air,
  pores: Pores,
  stored: Int,
  harvest: Harvest,
  glare: Int,
  water_lost: Int,
  acid: Int,
  loose: Int,
  reserve: Int,
  week_sugar: Int,
}

pub Reading is Json

pub fn Reading.breathed(self) -> Int { @stored + @harvest.from_air }

// What the plant held as the hour began.
spec fn Reading.acid_before(self) -> Int { @acid - @stored + @harvest.from_store }
spec fn Reading.loose_before(self) -> Int { @loose + 6 * @harvest.sugar - @harvest.freed() }
pub spec fn Reading.sugar_before(self) -> Int { @week_sugar - @harvest.sugar }

// Whether the hour began and ended with amounts that a leaf can hold.
pub spec fn Reading.fits(self, kind: Kind) -> Bool {
  0 <= @acid_before() <= kind.capacity
    and 0 <= @acid <= kind.capacity
    and 0 <= @loose_before() < 6
    and 0 <= @loose < 6
    and 0 <= @reserve <= 1000
}

// Whether just as much carbon moved as the pores, the air and the light allowed.
pub spec fn Reading.adds_up(self, kind: Kind) -> Bool {
  by_night = if @pores == :night_breathing and @air.light == 0 { @air.carbon } else { 0 }
  by_day = if @pores == :day_breathing { @air.carbon } else { 0 }
  @stored == min(by_night, kind.capacity - @acid_before())
    and @harvest.from_store == min(@air.light, @acid_before())
    and @harvest.from_air == min(by_day, @air.light - @harvest.from_store)
    and 0 <= @glare <= @air.light - @harvest.freed()
}

pub spec fn Reading.follows(self, earlier: Reading) -> Bool {
  @acid_before() == earlier.acid and @loose_before() == earlier.loose
}

pub spec fn Reading.starts_from(self, plant: Plant) -> Bool {
  @acid_before() == plant.carbon.acid and @loose_before() == plant.carbon.loose
}

pub spec fn Reading.shows(self, plant: Plant) -> Bool {
  @acid == plant.carbon.acid and @loose == plant.carbon.loose and @reserve == plant.water.reserve
}

pub type Plant {
  pub readonly carbon: Carbon,
  pub readonly water: Water,
  pub readonly this_week: Week = Week {},
  pub readonly past_weeks: List<Week> = [],
  // The hour in which the gardener's latest breath arrived, or is about to.
  pub readonly breath_hour: Hour? = none,
}
  // The weeks in the record add up to just the sugar that the plant has made.
  claim @past_weeks.sum(week => week.sugar) + @this_week.sugar == @carbon.sugar
  // Their night and day carbon add up to just what it has breathed.
  claim @past_weeks.sum(week => week.breathed()) + @this_week.breathed() == @carbon.breathed
  // No week ended with more sugar than the carbon so far allowed, or with more left over than a
  // full store and an unfinished sugar.
  // allow(slow-guard): a season has only twelve weeks.
  claim every ended in 0..=@past_weeks.size {
    0 <= @past_weeks[..ended].sum(week => week.unspent()) < @carbon.kind.capacity + 6
  }

pub Plant is Json

pub fn Plant.new(kind: Kind) -> Plant {
  Plant { carbon: Carbon(kind), water: Water { soil: 0, reserve: 450 } }
}

pub fn Plant.kind(self) -> Kind { @carbon.kind }

pub fn Plant.growths(self) -> List<Growth> { @past_weeks.map(week => week.growth(@kind())) }
pub fn Plant.plump_weeks(self) -> Int { @growths().count(growth => growth == :plump) }

pub fn Plant.is_flowering(self) -> Bool {
  claim result == (@past_weeks.count(week => week.growth(@kind()) == :plump) >= 9)

  @plump_weeks() >= weeks_to_flower
}

// Whether it's in flower, or would be if every week that's left were plump.
pub fn Plant.can_flower(self) -> Bool {
  @plump_weeks() + weeks_a_season - @past_weeks.size >= weeks_to_flower
}

pub spec fn Plant.watered(self) -> Plant {
  Plant { ..self, water: Water { ..@water, soil: min(@water.soil + 400, 600) } }
}

// A canful is the same whether it comes round by itself or is poured by hand.
pub fn Plant.get_canful(edit self) {
  claim self == (old self).watered()

  @water.pour()
}

pub fn Plant.pour_by_hand(edit self) {
  @get_canful()
  @this_week.was_watered_by_hand = true
}

pub fn Plant.gets_breath_in(self, hour: Hour) -> Bool { @breath_hour == hour }

pub fn Plant.expect_breath(edit self, hour: Hour) { @breath_hour = hour }

// Whether this week's tallies and the latest breath could have come about by `now`. Until tonight's
// breath has arrived, the tallies have room only for those of earlier nights.
pub spec fn Plant.fits_by(self, now: Hour) -> Bool {
  hours = now % 168
  has_arrived = @breath_hour is some(given) and given < now and given / 24 == now / 24
  @this_week.fits_in(hours)
    and (has_arrived or @this_week.breathed() <= record.most_carbon(hours, hours / 24))
    and (if @breath_hour is some(given) { given <= now and given % 24 < 12 } else { true })
}

spec fn one_if(condition: Bool) -> Int {
  if condition { 1 } else { 0 }
}

pub fn Plant.live_hour(edit self, air: Air) -> Reading {
  spec week = old @this_week
  claim result.pores == pores.decide(old @kind(), old @water.reserve, air)

  // Carbon comes in only through open pores, and no faster than the air offers it.
  claim @carbon.breathed == old @carbon.breathed + result.breathed()
  claim 0 <= result.breathed() <= (if result.pores.is_open { air.carbon } else { 0 })

  claim if result.pores == :night_breathing {
    @carbon.acid == min(old @carbon.acid + air.carbon, @kind().capacity)
  }

  // Breathing never costs a plant the last tenth of its water.
  claim if result.pores.is_open { @water.reserve >= 100 }

  // The store only fills in the dark, and only empties, into sugar, in the light.
  claim if air.light == 0 {
    @carbon.acid >= old @carbon.acid and @carbon.sugar == old @carbon.sugar
  }

  claim if air.light > 0 { @carbon.acid <= old @carbon.acid }

  // Each ray takes one unit from the store while it lasts, and then from the air if that's let in.
  claim if air.light > 0 { @carbon.acid == max(old @carbon.acid - air.light, 0) }
  claim if result.pores == :day_breathing {
    result.breathed() == min(max(air.light - old @carbon.acid, 0), air.carbon)
  }

  // Every six units that light has freed become a sugar at once.
  claim @carbon.sugar == old @carbon.sugar + (old @carbon.loose + result.harvest.freed()) / 6

  // The reading, which is what the page draws, tells the truth.
  claim result.acid == @carbon.acid and result.loose == @carbon.loose
  claim result.reserve == @water.reserve and result.air == air
  claim result.harvest.sugar == @carbon.sugar - old @carbon.sugar
  claim result.week_sugar == @this_week.sugar
  claim result.stored == (if air.light == 0 { @carbon.breathed - old @carbon.breathed } else { 0 })
  claim result.harvest.from_store == min(air.light, old @carbon.acid)
  claim result.glare == max(air.light - result.harvest.freed() - @kind().hardiness, 0)
  claim result.water_lost == pores.water_lost(result.pores, air)

  // The leaves lose what the reading says, and gain only what the soil gives up.
  claim 0
    <= @water.reserve - max(old @water.reserve - result.water_lost, 0)
    <= old @water.soil - @water.soil

  // This week's tallies gain just this hour. Carbon counts as the night's if it came in the dark.
  claim @this_week.night_carbon
    == week.night_carbon + (if air.light == 0 { result.breathed() } else { 0 })
  claim @this_week.day_carbon
    == week.day_carbon + (if air.light > 0 { result.breathed() } else { 0 })
  claim @this_week.glare == week.glare + result.glare
  claim @this_week.thirsty_hours == week.thirsty_hours + one_if(old @water.reserve < 200)
  claim @this_week.sodden_hours == week.sodden_hours + one_if(@water.soil >= 200)
  claim @this_week.cold_hours == week.cold_hours + one_if(result.pores == :too_cold)
  claim @this_week.dry_hours == week.dry_hours + one_if(result.pores == :too_dry and air.light == 0)
  claim @this_week.resting_hours == week.resting_hours + one_if(result.pores == :shut_for_the_night)
  claim @this_week.dim_days == week.dim_days
  claim @this_week.was_watered_by_hand == week.was_watered_by_hand
  claim @past_weeks == old @past_weeks and @kind() == old @kind()
  claim @breath_hour == old @breath_hour

  choice = pores.decide(@kind(), @water.reserve, air)
  stored = @carbon.store(if choice == :night_breathing { air.carbon } else { 0 })
  harvest = @carbon.make_sugar(air.light, if choice == :day_breathing { air.carbon } else { 0 })
  unused_light = air.light - harvest.carbon_used()
  water_lost = pores.water_lost(choice, air)
  @water.pass_hour(water_lost)

  reading = Reading {
    air,
    pores: choice,
    stored,
    harvest,
    glare: max(unused_light - @carbon.kind.hardiness, 0),
    water_lost,
    acid: @carbon.acid,
    loose: @carbon.loose,
    reserve: @water.reserve,
    week_sugar: @this_week.sugar + harvest.sugar,
  }

  tally(edit @this_week, reading, @water.is_sodden())
  reading
}

// For claims, which can't call a method that edits.
pub fn Plant.after_hour(take self, air: Air) -> (Plant, Reading) {
  reading = @live_hour(air)
  (self, reading)
}

fn tally(edit week: Week, reading: Reading, is_sodden: Bool) {
  week.sugar += reading.harvest.sugar
  week.night_carbon += reading.stored
  week.day_carbon += reading.harvest.from_air
  week.glare += reading.glare
  if is_sodden { week.sodden_hours += 1 }
  match reading.pores {
    :too_thirsty => week.thirsty_hours += 1
    :too_cold => week.cold_hours += 1
    :too_dry if reading.air.light == 0 => week.dry_hours += 1
    :shut_for_the_night => week.resting_hours += 1
    else => {}
  }
}

pub fn Plant.end_day(edit self) {
  if @carbon.acid >= carbon_per_sugar { @this_week.dim_days += 1 }
}

pub fn Plant.end_week(edit self, controls: Controls) {
  claim @past_weeks == old @past_weeks + [Week { ..old @this_week, controls }]
  claim @this_week == Week {}

  @this_week.controls = controls
  @past_weeks.push(replace(edit @this_week, Week {}))
}
