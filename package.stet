stet 55 sha384:26ddffcae810c9e652173bd82c143449b901fbec22662ef3d37be99e9c436ea6b13803723d2f2c6d0cbd96cded67af8a

// All that this program may access. If its code needs more, stet check says what to add.
limits src/main.stet
  may connect to $--state, $XDG_STATE_HOME/safety-net, $HOME/.local/state/safety-net
  may connect to $--speech-socket, $XDG_RUNTIME_DIR/speech-dispatcher/speechd.sock
  // It listens in the state folder, and binds an abstract socket whose name depends on that folder.
  may listen on anything
  // Starting a program in a folder counts as reading it, and a trial may have run in any folder.
  may read anything
  may edit $--state, $XDG_STATE_HOME/safety-net, $HOME/.local/state/safety-net, /dev/stderr
  // The tester's profiles name the programs.
  may run anything
  only src/desktop, src/programs, src/speech_check may use exec.any_program
  only src/placed may use system.any_path
  only src/only_worker may use net.any_named_socket
  only src/listener may use net.listen_at
