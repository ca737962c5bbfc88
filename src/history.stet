// The profiles that were trusted before this one. A list of them has the newest first.
import ./placed { PlacedProfile }
import ./plan { Settings }
import ./profile { Key, Name, Profile, Value }

pub data Earlier {
  profile: Profile,
  folder: Text,
  // The desktop's own values for the settings that it overrides.
  originals: Settings,
  // What each setting had when the trial that replaced this profile began. Any later trials that
  // replaced a profile which has since been displaced add the settings that only they covered.
  before: Settings,
}

pub fn Earlier.placed(self) -> PlacedProfile {
  PlacedProfile { profile: @profile, folder: @folder }
}

// A revert that names no profile may try any.
pub fn Earlier.matches(self, name: Name?) -> Bool { name is none or name == @profile.name }

// The list has this very profile, with its folder.
pub spec fn holds(earlier: [Earlier], wanted: Earlier) -> Bool {
  any each in earlier {
    identical(each.profile, wanted.profile) and each.folder == wanted.folder
  }
}

// Adds a profile that has just been replaced, and displaces any that has its name.
pub fn keep(edit earlier: List<Earlier>, take kept: Earlier) {
  // No profile is made up or altered, and only one of that name is lost.
  claim earlier.size > 0 and identical(earlier[0], kept)
  claim every each in earlier[1..] { holds(old earlier, each) }
  claim every each in old earlier {
    each.profile.name == kept.profile.name or holds(earlier, each)
  }

  if earlier.find_where(each => each.profile.name == kept.profile.name) is some(at) {
    displaced = earlier.remove(at)

    // A revert to an older profile still has to undo the trial that replaced this one.
    if edit earlier.get(at) is some(older) {
      for key, value in displaced.before {
        if not older.before.has(key) { older.before[key] = value }
      }
    }
  }

  earlier.insert(0, kept)
}

// This is none if no trial covered the setting.
spec fn oldest_value(earlier: [Earlier], key: Key) -> Value?? {
  oldest = earlier.last() else return none
  if oldest.before.has(key) {
    oldest.before.get(key)
  } else {
    oldest_value(earlier[..earlier.size - 1], key)
  }
}

// Returns the settings for a revert to the last of these profiles. The oldest value of each wins.
pub fn settings_for(earlier: [Earlier]) -> Settings {
  claim every key: Key { result.get(key) == oldest_value(earlier, key) }

  var wanted = Settings()
  for each in earlier {
    for key, value in each.before { wanted[key] = value }
  }

  wanted
}
