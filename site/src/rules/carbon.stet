// Where a plant's carbon is. Every unit that it has ever breathed in is counted here.
import json { Json }
import ./kinds { Kind }

pub const carbon_per_sugar = 6

pub type Carbon {
  pub readonly kind: Kind,
  pub readonly breathed: Int = 0,
  // The leaf's store, which is filled at night.
  pub readonly acid: Int = 0,
  // Carbon that light has freed, and that is waiting for enough more to make a whole sugar.
  pub readonly loose: Int = 0,
  pub readonly sugar: Int = 0,
}
  // The store never exceeds its capacity or falls below empty.
  claim 0 <= @acid <= @kind.capacity
  // There's never more sugar than the carbon allows, and no carbon appears or goes missing.
  claim 0 <= @sugar and 6 * @sugar <= @breathed
  claim @breathed == @acid + @loose + 6 * @sugar
  claim 0 <= @loose < 6

pub Carbon is Json

pub fn Carbon.new(kind: Kind) -> Carbon { Carbon { kind } }

// Stores as much of the offered carbon as there's room for, and returns how much that was.
pub fn Carbon.store(edit self, offered: Size) -> Int {
  claim result == min(offered, @kind.capacity - old @acid)
  claim @acid == old @acid + result
  claim @sugar == old @sugar and @loose == old @loose and @kind == old @kind

  stored = min(offered, @kind.capacity - @acid)
  @acid += stored
  @breathed += stored
  stored
}

// What an hour of light did.
pub data Harvest { from_store: Int = 0, from_air: Int = 0, sugar: Int = 0 }

pub Harvest is Json

// For claims, which mustn't share a slip with `carbon_used`.
pub spec fn Harvest.freed(self) -> Int { @from_store + @from_air }

// The carbon that the light worked on, which is also how many of its rays found any.
pub fn Harvest.carbon_used(self) -> Int {
  claim result == @freed()

  @from_store + @from_air
}

// Each unit of light works one unit of carbon into sugar. The store is used first, and then
// whatever the open pores offer.
pub fn Carbon.make_sugar(edit self, light: Size, offered: Size) -> Harvest {
  claim result.from_store == min(light, old @acid)
  claim result.from_air == min(light - result.from_store, offered)
  claim @acid == old @acid - result.from_store
  claim @breathed == old @breathed + result.from_air
  claim @sugar == old @sugar + result.sugar and result.sugar >= 0
  claim @kind == old @kind

  from_store = min(light, @acid)
  from_air = min(light - from_store, offered)
  freed = @loose + from_store + from_air
  sugar = freed / carbon_per_sugar
  @acid -= from_store
  @breathed += from_air
  @loose = freed % carbon_per_sugar
  @sugar += sugar
  Harvest { from_store, from_air, sugar }
}
