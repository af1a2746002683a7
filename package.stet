stet 56 sha384:658c0ceddce032c2ec93ad0d6c2df790ca35b82e3f3ce2910de0543e517042ed50e513aa28f6096ac7d51be6bb79e9c1

// The sites that the page may load from or send to. It checks each address against this as it runs (stet doc NEEDS, Pages).
limits site
  may connect to self

  // The client's view and the printout have no way to reach the studio's costs.
  only site/src/studio/ may use site/src/store.private_project, site/src/store.revise
  only site/src/studio/ may use site/src/store.unread_texts, site/src/store.discard_unread
  only site/src/private/, site/src/studio/, site/src/store may use site/src/private/
  only site/src/studio/, site/src/app may use site/src/studio/
  only site/src/store may use Storage

ui site/
