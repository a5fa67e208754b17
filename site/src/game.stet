// The state of the page, and everything that the player can do to it.
import ./rules/clock
import ./rules/evening { Evening }

pub var evening = Evening(1)

task keep_time {
  run while not @evening.is_over()

  loop {
    await sleep(clock.tick_length)
    @evening.tick()
  }
}
