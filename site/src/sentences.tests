// What several tests expect the page to say, or never to say. It's written out here, and not taken
// from the code, so that a slip there can't change both.

// The referrals.
pub const stone_has_slid = "A stone of the arch has slid. Keep people out from under it, and call a structural engineer today."

pub const this_month =
  "Have a structural engineer see this bay this month, or sooner if any crack is fresh."

pub const pier_is_moving = "A pier is moving. Have a structural engineer see this bay this month."
pub const next_inspection = "Give this record to the structural engineer at the next inspection."

// `joints` is written as in "2, 3 or 5".
pub fn fourth_crack_hidden_at(joints: Str) -> Text {
  "The arch has cracked at three joints, and a fourth crack could be hidden at joint {joints}. Unless you can rule that out now, keep people out from under it, and call a structural engineer today."
}

// The findings.
pub const not_a_full_fit = "Nearest movement, though not a full fit"

pub const nothing_proposed =
  "So no movement is proposed. That doesn't show that there has been none."

pub const nothing_accounts = "No sinking or outward movement of the piers accounts for what you saw. A pier may have moved inward, which this page can't compare. Or something else may be at work, such as rusting iron, frost or crushing."

// What a gauge is for.
pub const growth_is_open = "Unexplained. Shows whether the crack is growing."
pub const another_cause = "Unexplained. Growth here points to another cause."
pub const dropped = "No longer called for. Keep reading it until the engineer says otherwise."

// Storage.
pub const could_not_save = "Your changes couldn't be saved on this device."

// What the page may offer in place of a pier's movement.
pub const other_causes: List<Text> = ["rusting", "frost", "crushing", "something else"]

pub fn blames_another_cause(words: Str) -> Bool {
  (other_causes + ["another cause"]).any(it => words.lower_ascii().contains(it))
}

pub fn reassures(words: Str) -> Bool {
  [
    "safe", "stable", "sound", "secure", "harmless", "no risk", "no danger", "no need", "all clear",
    "worry", "concern", "stopped", "settled", "dormant", "cosmetic", "is fine", "not moving",
    "no longer", "no further", "no action",
  ].any(phrase => words.lower_ascii().contains(phrase))
}

expect reassures("The bay is Safe.")
expect reassures("Nothing to worry about") and reassures("The movement has stopped.")
