stet 55 sha384:26ddffcae810c9e652173bd82c143449b901fbec22662ef3d37be99e9c436ea6b13803723d2f2c6d0cbd96cded67af8a

// A sandbox would drop root's right to open other accounts' logs.
foreign src/holes trusted

// All that this program's Stet code may access. If its code needs more, stet check says what to add.
limits src/main.stet
  may edit $1
  // A folder that is granted to the C gets created before main starts, if it is missing.
  nobody may use grants.writable
