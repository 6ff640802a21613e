stet 55 sha384:26ddffcae810c9e652173bd82c143449b901fbec22662ef3d37be99e9c436ea6b13803723d2f2c6d0cbd96cded67af8a

// All that this program may access. If its code needs more, stet check says what to add.
limits src/main.stet
  // A host that's given without a port is reached at the usual ones for http and https.
  // Each password can be read only to be sent to its own host.
  may connect to each $--site with LINKCHECK_SITE_PASSWORD, $--site:80 with LINKCHECK_SITE_PASSWORD, $--site:443 with LINKCHECK_SITE_PASSWORD
  may connect to each $--docs with LINKCHECK_DOCS_PASSWORD, $--docs:80 with LINKCHECK_DOCS_PASSWORD, $--docs:443 with LINKCHECK_DOCS_PASSWORD
  only src/fetch may use web.send_listed
