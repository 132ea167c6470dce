import server/scenarios { wait }
import ./main { play }
import ./sample { set_up_line }
import ./schedule { march }

test "a qualification lapses by itself, and only then can it be signed off again" with scenarios {
  play(() => {
    line = set_up_line()
    expect line.skill(line.bo_id, line.press)?.standing == :lapsing(3)
    wait(72h)
    expect line.sam.send(Server.skills.sign_off(line.bo_id, line.press, march(4))) fails e
      and e.message == "Bo is already qualified. Only a worked turn renews that."
    wait(24h)
    expect line.skill(line.bo_id, line.press)?.standing == :lapsed
    line.sam.send(Server.skills.sign_off(line.bo_id, line.press, march(5)))
    expect line.skill(line.bo_id, line.press)?.standing == :current(30)
  })
}

test "a sign-off needs a supervisor, a real person and station, and a recent day" with scenarios {
  play(() => {
    line = set_up_line()
    expect line.bo.send(Server.skills.sign_off(line.bo_id, line.pack, march(1))) fails e
      and e.kind is :forbidden
    expect line.sam.send(Server.skills.sign_off("nobody", line.pack, march(1))) fails e
      and e.kind is :not_found
    expect line.sam.send(Server.skills.sign_off(line.bo_id, "nowhere", march(1))) fails e
      and e.kind is :not_found
    expect line.sam.send(Server.skills.sign_off(line.bo_id, line.pack, march(2))) fails e
      and e.message == "That day hasn't come yet."
    expect line.sam.send(
      Server.skills.sign_off(line.bo_id, line.pack, days_after(march(1), -31))
    ) fails e and e.message == "That would already have lapsed, after Feb 28."
  })
}

test "only a supervisor withdraws a qualification" with scenarios {
  play(() => {
    line = set_up_line()
    withdrawal = Server.skills.withdraw(Seen.of(line.skill(line.bo_id, line.weld) else never))
    expect line.ann.send(withdrawal) fails e and e.kind is :forbidden
    line.sam.send(withdrawal)
    expect line.skill(line.bo_id, line.weld) is none
  })
}
