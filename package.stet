stet 55 sha384:26ddffcae810c9e652173bd82c143449b901fbec22662ef3d37be99e9c436ea6b13803723d2f2c6d0cbd96cded67af8a

// The settings file may be a link to anywhere, and its ledger is kept beside the real file.
// `run` starts whichever program the user names.
limits src/main.stet
  may edit anything
  may run anything
  only src/places may use system.any_path, file_details.resolve_link
  only src/launcher may use programs, exec.any_program
