stet 56 sha384:658c0ceddce032c2ec93ad0d6c2df790ca35b82e3f3ce2910de0543e517042ed50e513aa28f6096ac7d51be6bb79e9c1

// The sites that the page may load from or send to. It checks each address against this as it runs (stet doc NEEDS, Pages).
limits site
  may connect to self
  // So a coordinator's file can't be sent or stored.
  nobody may use Http, Storage, Dom.load
  // So `choose`, whose claims keep the plan as it is, is the only way to change the filter.
  only site/src/session may use router.step, router.push, router.replace, router.return_to, Nav
  // So the views learn of the file and the trials only from the session.
  only site/src/session may use site/src/kept_file.stet, site/src/kept_trials.stet

ui site/
