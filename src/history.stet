// The profiles that were trusted before this one. A list of them has the newest first.
import ./plan { Settings }
import ./profile { Profile }

pub data Earlier {
  profile: Profile,
  folder: Text,
  // The desktop's own values for the settings that it overrides.
  originals: Settings,
  // What each setting had when the trial that replaced this profile began. Any later trials that
  // replaced a profile which has since been displaced add the settings that only they covered.
  before: Settings,
}

// Adds a profile that has just been replaced, and displaces any that has its name.
pub fn keep(edit earlier: List<Earlier>, take kept: Earlier) {
  if earlier.find_where(each => each.profile.name == kept.profile.name) is some(at) {
    displaced = earlier.remove(at)

    // A revert to an older profile still has to undo the trial that replaced this one.
    if edit earlier.get(at) is some(older) {
      for key, value in displaced.before {
        if not older.before.has(key) { older.before[key] = value }
      }
    }
  }

  earlier.insert(0, kept)
}
