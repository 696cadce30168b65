// Scenes that start on a disk which an earlier release really wrote. Each folder in old_disks/ is
// named after the commit that last wrote it. Ann organizes Biscuit on all of them.
import server/scenarios { anonymous, as_user, move_clock, TestClient }
import ./account
import ./helpers { Home, only_pet }
import ./main { play_on_disk }

pub type OldDisk =
  // On commit 4b448d1, which didn't save parting names, Ann, Bo and Gus set up their usual
  // household, and "di" joined, praised and left. Two days later, bob@example.com joined as a
  // second "bo", also family.
  | two_bos
  // Ann, Bo and Gus have a pet in New York, with one activity of each kind. For seven hours Ann and
  // Bo praised whatever it did, with one scolding. The last visit was at 10:00 there on Monday.
  | no_routine
  // Ann lives alone with "napping", "chasing a ball", the same with two spaces, and "digging" after
  // a no-break space.
  | twin_activities

const two_bos_files = embed "old_disks/d250423_two_bos/"
const no_routine_files = embed "old_disks/60c3889_no_routine/"
const twin_activities_files = embed "old_disks/84b4824_twin_activities/"

// Starts at the time when the disk was left, and gives the scene Ann and her pet's id.
pub fn play_on_old_disk(disk: OldDisk, scene: fn(TestClient, Text)) {
  (files, age) = match disk {
    :two_bos => (two_bos_files[..], 48h)
    :no_routine => (no_routine_files[..], 6h)
    :twin_activities => (twin_activities_files[..], 0h)
  }

  play_on_disk(files, () => {
    move_clock(age)
    ann = returning("ann")
    scene(ann, only_pet(ann))
  })
}

// For a disk that has Bo and Gus too.
pub fn play_in_old_household(disk: OldDisk, scene: fn(Home)) {
  play_on_old_disk(disk, (ann, id) => {
    scene(Home { id, ann, bo: returning("bo"), gus: returning("gus") })
  })
}

// Use this in place of `signed_in`. The disk remembers its own scene's calls by their keys, which
// come from the client's name, so a client with the old name would have its calls taken for those.
pub fn returning(name: Str) -> TestClient {
  signing_in = Server.account.sign_in("{name}@example.com", "a-password")
  as_user("returning-{name}").with_login(anonymous().post_call(signing_in))
}
