// The profiles that were trusted before this one. A list of them has the newest first.
import ./placed { PlacedProfile }
import ./plan { Settings }
import ./profile { Name, Profile }

pub data Earlier {
  profile: Profile,
  folder: Text,
  // The desktop's own values for the settings that it overrides.
  originals: Settings,
  // What each setting had when the trial that replaced this profile began. Any later trials that
  // replaced a profile which has since been displaced add the settings that only they covered.
  before: Settings,
}

pub fn Earlier.placed(self) -> PlacedProfile {
  PlacedProfile { profile: @profile, folder: @folder }
}

// A revert that names no profile may try any.
pub fn Earlier.matches(self, name: Name?) -> Bool { name is none or name == @profile.name }

// Adds a profile that has just been replaced, and displaces any that has its name.
pub fn keep(edit earlier: List<Earlier>, take kept: Earlier) {
  if earlier.find_where(each => each.profile.name == kept.profile.name) is some(at) {
    displaced = earlier.remove(at)

    // A revert to an older profile still has to undo the trial that replaced this one.
    if edit earlier.get(at) is some(older) {
      for key, value in displaced.before {
        if not older.before.has(key) { older.before[key] = value }
      }
    }
  }

  earlier.insert(0, kept)
}

// Returns the settings for a revert to the last of these profiles. The oldest value of each wins.
pub fn settings_for(earlier: [Earlier]) -> Settings {
  var wanted = Settings()
  for each in earlier {
    for key, value in each.before { wanted[key] = value }
  }

  wanted
}
