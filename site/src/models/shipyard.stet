// A model of each vessel, with a mast, a cabin or a rail wherever the rules hang one of its lamps.
import ../rules/fleet { LampSet, Vessel }
import ./camera { Model }
import ./launches
import ./ships
import ./yachts

pub fn model_of(vessel: Vessel, lamp_set: LampSet = :usual) -> Model {
  match vessel {
    :sailboat => yachts.sailboat()
    :schooner => yachts.schooner()
    :motorboat => launches.motorboat(has_foremast: lamp_set == :other)
    :ship => ships.ship()
    :trawler => launches.trawler()
    :pilot_boat => launches.pilot_boat()
    :anchored_boat => yachts.anchored_boat()
    :anchored_ship => ships.anchored_ship()
  }
}
