// Telling a new press from a repeat. If a page never heard whether a call was saved, Stet takes the
// same call within 23 hours for another try at it, and says that it worked without running it. If
// the arguments differ, it stops that press once instead, and says so. So a mutation that the page
// waits for takes a Press, which is only there to make them differ.
pub type Press = Text
