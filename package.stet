stet 55 sha384:26ddffcae810c9e652173bd82c143449b901fbec22662ef3d37be99e9c436ea6b13803723d2f2c6d0cbd96cded67af8a

// All that this program may access. If its code needs more, stet check says what to add.
limits src/main.stet
  // The two folders are listed so that they may be links, and the report is still kept out of them.
  may read $1, $1/fragments, $1/fallbacks
  may edit $--report
  // The command's name comes from a tag. src/site.stet looks for it only in fragments/.
  may run anything
  only src/site may use exec.any_program
