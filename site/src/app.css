.app { display: grid; height: 100dvh; }
main { display: grid; }
