// What can go into a house, who puts it there, and how long it then has to be left.
import ./hours { Labor }

pub table Zone | label: Str    | noun: Str {
  attic        | "Attic"       | "attic"
  wall         | "Wall"        | "wall"
  crawl        | "Crawl space" | "crawl space"
}

pub table Crew | label: Str {
  sealers      | "Sealing crew"
  insulators   | "Insulation crew"
  finishers    | "Finishing crew"
}

// `short` has to fit on a bar of the timeline. `crew` and `labor` are what a new job starts with.
pub table Material | label: Str       | short: Str  | crew: Crew  | labor: Labor {
  air_sealing      | "Air sealing"    | "Seal"      | :sealers    | 4
  baffles          | "Vent baffles"   | "Baffles"   | :sealers    | 4
  borate           | "Borate wash"    | "Borate"    | :sealers    | 4
  membrane         | "Vapor retarder" | "Vapor"     | :sealers    | 4
  batts            | "Mineral wool"   | "Wool"      | :insulators | 6
  loose_fill       | "Loose fill"     | "Fill"      | :insulators | 5
  cellulose        | "Damp cellulose" | "Cellulose" | :insulators | 6
  foam             | "Spray foam"     | "Foam"      | :insulators | 4
  fire_coat        | "Fire coating"   | "Coat"      | :finishers  | 4
  wallboard        | "Wallboard"      | "Board"     | :finishers  | 8
  compound         | "Joint compound" | "Mud"       | :finishers  | 4
  paint            | "Paint"          | "Paint"     | :finishers  | 4
}

pub fn Material.noun(self) -> Text { @label.lower_ascii() }

pub fn Material.needs_blower(self) -> Bool { self is :loose_fill | :cellulose }

pub table suits(material: Material, zone: Zone) -> Bool {
  :baffles or :loose_fill | _                         => zone == :attic
  :cellulose or :wallboard or :compound or :paint | _ => zone == :wall
  :fire_coat              | _                         => zone != :wall
  _                       | _                         => true
}

pub type WaitHours = Int where 0 <= it <= 336, "Enter 0 to 336 hours."

// Both waits are hours of the wall clock, and begin when the work ends. A material that has a
// `reentry` time closes the house from the start of the work until that time is up.
pub data Wait { drying: WaitHours = 0, reentry: WaitHours? = none }

pub table usual_wait(material: Material) -> Wait {
  :air_sealing => Wait { drying: 4 }
  :borate      => Wait { drying: 24 }
  :cellulose   => Wait { drying: 48 }
  :foam        => Wait { drying: 12, reentry: 24 }
  :fire_coat   => Wait { drying: 8 }
  :compound    => Wait { drying: 24 }
  :paint       => Wait { drying: 4 }
  else         => Wait {}
}

// Only the waits that the coordinator has changed are kept.
pub data Waits { changed: Map<Material, Wait> = Map() }

pub fn Waits.after(self, material: Material) -> Wait {
  @changed.get(material) else usual_wait(material)
}

// The proofs take these as given.
expect Material.all.filter(it => it.needs_blower()) == [:loose_fill, :cellulose]
expect Material.all.filter(it => usual_wait(it).reentry is not none) == [:foam]
