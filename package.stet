stet 55 sha384:26ddffcae810c9e652173bd82c143449b901fbec22662ef3d37be99e9c436ea6b13803723d2f2c6d0cbd96cded67af8a

// All that this program may access. If its code needs more, stet check says what to add.
limits src/main.stet
  may run nothing
  may edit $XDG_STATE_HOME/floors, $HOME/.local/state/floors
  only src/save_folder may use files

// This script plays the built game, and looks at the save that it makes in an empty folder.
limits test/run.stet
  may run $PROGRAM *, strace *
  may edit state/floors
  only test/run may use files
