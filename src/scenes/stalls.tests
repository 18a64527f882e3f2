// Uploads during which the server's machine stops for a while.
import multipart
import tasks
import server/scenarios { Reply, wait }
import /src/main
import ./helpers/calls { admin, report_of, send_form }
import ./helpers/setups { with_interface }

with scenarios, main

// The server is paused at a different point of the upload in each run. Returns the reply, and how
// many traces were accepted in the end.
fn upload_through_pause(pause: Duration, check: fn(Reply, Int)) {
  delay = 1ms * each(0..40)
  with_interface(() => {
    file: multipart.Part = :file("trace", "a", "", "cycle,req,ack\n0,1,1")
    replies = tasks.map_index(2, i => if i == 0 {
      some(send_form(admin().with_timeout(1h), 1, [file, file]))
    } else {
      wait(delay)
      scenarios.main_host().pause(pause)
      none
    })

    wait(pause + 1m)
    check(
      replies[0] else panic("the first task uploads"),
      report_of(admin(), 1).int_at("traces.accepted"),
    )
  })
}

test "an upload gets 202 through a stall of 10 s, wherever that falls" {
  set_time_limit(5m)
  upload_through_pause(10s, (reply, accepted) => expect reply.status() == 202 and accepted == 2)
}

test "an upload that's refused after a longer stall saves nothing" {
  set_time_limit(5m)
  upload_through_pause(each(25s, 45s), (reply, accepted) => {
    expect (reply.status(), accepted) is (202, 2) | (503, 0)
  })
}
