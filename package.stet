stet 56 sha384:658c0ceddce032c2ec93ad0d6c2df790ca35b82e3f3ce2910de0543e517042ed50e513aa28f6096ac7d51be6bb79e9c1

// The sites that the page may load from or send to. It checks each address against this as it runs (stet doc NEEDS, Pages).
limits site
  may connect to self
  // The shelf may save things, so it mustn't be able to reach the desk, which holds the ticks.
  only site/src/desk/ticks, site/src/shelf may use Storage.set
  only site/src/desk/desk may use site/src/desk/ticks.mark_solved
  only site/src/app, site/src/desk/, site/src/fingers, site/src/sheet/ may use site/src/desk/
  only site/src/app, site/src/desk/, site/src/sheet/ may use site/src/fingers.stet
  only site/src/app, site/src/sheet/ may use site/src/app.stet, site/src/sheet/

ui site/
