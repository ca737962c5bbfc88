# Stand-ins for a desktop's programs, as real processes. Usage: python3 fakes.py ROLE [ARGUMENT...]
import fcntl, itertools, os, pty, signal, socket, socketserver, subprocess, sys, termios, time

role, arguments = sys.argv[1], sys.argv[2:]


# Like most programs, these fail if they can't print.
def greet():
    for stream in [sys.stdout, sys.stderr]:
        print(role, "is starting", file=stream, flush=True)


def speech_service():
    class Client(socketserver.StreamRequestHandler):
        def handle(self):
            for line in self.rfile:
                if line.strip().upper() != b"SPEAK":
                    self.wfile.write(b"200 OK\r\n")
                    continue
                self.wfile.write(b"230 OK RECEIVING DATA\r\n")
                text = b"".join(itertools.takewhile(lambda part: part != b".\r\n", self.rfile))
                with open("spoken", "ab") as spoken:
                    spoken.write(text)
                self.wfile.write(b"225-1\r\n225 OK MESSAGE QUEUED\r\n701-1\r\n701 BEGIN\r\n")

    # Like `speech-dispatcher --spawn`, this returns once a daemon is listening.
    server = socketserver.ThreadingUnixStreamServer("speechd.sock", Client)
    daemon = os.fork()
    if daemon == 0:
        signal.alarm(600)
        server.serve_forever()
    with open("service.pid", "w") as pid:
        pid.write(str(daemon))


# Speaks each line that's sent to reader.sock, in the markup that Orca uses.
def reader(name):
    signal.alarm(600)
    greet()
    lock = open("speaker.lock", "w")
    try:
        fcntl.flock(lock, fcntl.LOCK_EX | fcntl.LOCK_NB)
    except BlockingIOError:
        open("two-readers", "w")
        sys.exit(1)

    if name == "mute":
        signal.signal(signal.SIGTERM, signal.SIG_IGN)

    # A helper that leaves the process group, and holds the speaker until it's killed too.
    # It has the name of a reader that the desktop might start, and mustn't be taken for one.
    subprocess.Popen([os.environ["STRAY"], "300"], pass_fds=[lock.fileno()], start_new_session=True)
    with open("reader.pid", "w") as pid:
        pid.write(str(os.getpid()))

    service = socket.socket(socket.AF_UNIX)
    service.connect(os.environ["SPEECHD_ADDRESS"].removeprefix("unix_socket:"))
    answers = service.makefile("rb")
    if os.path.exists("reader.sock"):
        os.remove("reader.sock")
    listener = socket.socket(socket.AF_UNIX)
    listener.bind("reader.sock")
    listener.listen()
    while True:
        words = listener.accept()[0].makefile("rb").read().split()
        if name == "mute":
            continue
        marked = b" ".join(b'<mark name="%d"/>%s' % pair for pair in enumerate(words))
        for request, code in [(b"SPEAK", b"230 "), (b"<speak>%s</speak>\r\n." % marked, b"225 ")]:
            service.sendall(request + b"\r\n")
            next(line for line in answers if line.startswith(code))


# Pauses the worker, sends more than it reads at once and then the file `request`, and crashes.
def blurt(worker):
    time.sleep(0.5)
    os.kill(int(worker), signal.SIGSTOP)
    service = socket.socket(socket.AF_UNIX)
    service.connect(os.environ["SPEECHD_ADDRESS"].removeprefix("unix_socket:"))
    service.sendall(b"SET self RATE 50\r\n" * 8000 + open("request", "rb").read())
    with open("blurt.pid", "w") as pid:
        pid.write(str(os.getpid()))
    sys.exit("trouble")


# Holds an abstract socket where /proc doesn't show it, which is how another user's would look.
def squat(name):
    pair = socket.socketpair()
    with socket.socket(socket.AF_UNIX) as held:
        held.bind("\0" + name)
        socket.send_fds(pair[0], [b"x"], [held.fileno()])
    open("squatting", "w")
    time.sleep(120)


def tell(text):
    greet()
    connection = socket.socket(socket.AF_UNIX)
    try:
        connection.connect("reader.sock")
    except OSError:
        sys.exit(1)
    connection.sendall(sys.stdin.buffer.read() if text == "-" else text.encode())


# Runs a command as an interactive shell does, in a process group of its own. Without one, the group
# may be an orphan, which Linux never stops for Ctrl-Z.
def job(*command):
    os.setpgid(0, 0)
    for kind in [signal.SIGHUP, signal.SIGINT, signal.SIGTSTP, signal.SIGPIPE]:
        signal.signal(kind, signal.SIG_DFL)
    signal.alarm(600)
    os.execv(command[0], command)


# Runs a command on a terminal of its own, which closes when the process in terminal.pid ends.
def terminal(*command):
    window, device = pty.openpty()
    if os.fork() == 0:
        signal.alarm(600)
        with open("terminal.pid", "w") as pid:
            pid.write(str(os.getpid()))
        with open("screen", "wb", buffering=0) as screen:
            while True:
                screen.write(os.read(window, 4096))

    os.setsid()
    fcntl.ioctl(device, termios.TIOCSCTTY, 0)
    for stream in range(3):
        os.dup2(device, stream)
    signal.alarm(600)
    os.execv(command[0], command)


roles = {
    "speech-service": speech_service,
    "reader": reader,
    "blurt": blurt,
    "squat": squat,
    "tell": tell,
    "job": job,
    "terminal": terminal,
}
roles[role](*arguments)
