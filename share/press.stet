// Telling a new press from a repeat. If a page never heard whether a call was saved, Stet takes the
// same call within 23 hours for another try at it, and says that it worked without running it. If
// the arguments differ, it stops that press once instead, and says so. So a mutation takes a Press,
// which is only there to make them differ, if the page waits for it and its change can be undone.
// site/src/presses.stet makes the marks, and a screen always passes one as `_press:`.
//
// The parameter has a default, since the server never reads it, and only a page has use for it.
// Tests, proofs and any other caller leave it out. The price is that a screen which forgets it
// still compiles. Only `Change` in src/outages.tests would notice, so add each new press there.
pub type Press = Text
