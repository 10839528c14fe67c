stet 55 sha384:26ddffcae810c9e652173bd82c143449b901fbec22662ef3d37be99e9c436ea6b13803723d2f2c6d0cbd96cded67af8a

// All that this program may access. If its code needs more, stet check says what to add.
limits src/main.stet
  may run nothing
  // To tell a link that leads nowhere from a folder that hasn't been made, the toy looks at the
  // names above the notebook's folder. Nothing narrower covers those. See Notebook.walk_to_folder.
  // The claims at the top of src/main.stet rule out any other read outside that folder.
  may read anything
  may edit $1, $XDG_DATA_HOME/cardtricks, $LOCALAPPDATA/cardtricks, $HOME/.local/share/cardtricks
  only src/notebook, test/run may use files
  only src/notebook may use system.any_path
  only src/main may use src/notebook.Notebook.new
