// A tap ends in a click on whatever is near the finger by then, which may be another roller, or a
// tool that has just come up. This drops that click.
import browser

// The element that heard the latest press, if its click is to be dropped.
var touched: Element? = none

pub fn drop_click(press: PointerEvent) {
  @touched = browser.event_of(press.handle)?.target?.as<Element>()
}

pub fn allow_click() { @touched = none }

// The page can't listen for the tap's end, since the element may have left it by then.
task listen_for_the_end {
  restart on @touched

  element = @touched else return
  element.on_touchend(end => end.prevent_default())
  await sleep(forever)
}
