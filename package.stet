stet 55 sha384:26ddffcae810c9e652173bd82c143449b901fbec22662ef3d37be99e9c436ea6b13803723d2f2c6d0cbd96cded67af8a

// All that this program may access. If its code needs more, stet check says what to add.
limits src/main.stet
  may edit args
  only src/folders may use io.Folder.remove, io.Folder.rename_new
  only src/erasing may use src/folders.Roots.remove_surveyed
  only src/erasing, src/quarantine may use src/folders.Roots.remove_description
  only src/quarantine may use src/folders.Roots.remove, src/folders.Roots.move
  only src/quarantine may use src/folders.Roots.move_surveyed
