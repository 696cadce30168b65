import server/request_search
import server/scenarios
import ./access { set_up_users }
import ./main { play }

// Some rules are checked at each save and not proved, so this looks for a call that trips one.
test "no request breaks a rule, or panics" (seed: request_search.Seed) with scenarios {
  set_time_limit(10m)
  request_search.run(play, seed, set_up_users)
}
