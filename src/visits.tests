import server/scenarios { wait }
import ./account { joined, signed_in }
import ./helpers { adopt, look, napping }
import ./main { play }
import ./pets

with scenarios

test "a visit works out the hours since the last one" {
  play(() => {
    ann = joined("ann")
    id = adopt(ann, [napping])
    wait(5h)
    expect ann.send(Server.pets.overview(id)).hours_behind == 5
    pet = look(ann, id)
    expect pet.hours_behind == 0 and pet.hunger == 45
    expect "{pet.until}" == "2027-03-01T15:00:00.000Z"
  })
}

test "an absence of 100 days is worked out in two visits" {
  play(() => {
    id = adopt(joined("ann"), [napping])
    scenarios.kill()
    wait(24h * 100)
    scenarios.start([])
    ann = signed_in("ann")
    expect look(ann, id).hours_behind == 240
    expect look(ann, id).hours_behind == 0
  })
}
