#!/usr/bin/env python3
"""Types into the built program, $PROGRAM, on a pseudo-terminal, and checks the real folder."""
import fcntl
import os
import pty
import select
import signal
import struct
import subprocess
import termios
import time

JOURNAL = ".renamer-journal"

ENTER, TAB, DOWN, RIGHT, END = "\r", "\t", "\x1b[B", "\x1b[C", "\x1b[F"
GO_ON = TAB * 4 + RIGHT  # Goes from a number step's first field to its last, and says yes.
INVOICES = f"wInvoice{ENTER}n{ENTER}"
INVOICES_GOING_ON = f"wInvoice{ENTER}n{GO_ON}{ENTER}"
FIVE_DIGITS_ALONE = f"w{ENTER}n{TAB}5{ENTER}"


class Renamer:
    def __init__(self, folder):
        self.keyboard, terminal = pty.openpty()
        fcntl.ioctl(terminal, termios.TIOCSWINSZ, struct.pack("4H", 24, 100, 0, 0))
        self.process = subprocess.Popen([os.environ["PROGRAM"], folder], stdin=terminal, stdout=terminal)
        os.close(terminal)
        self.press("", "quit")

    def __enter__(self):
        return self

    def __exit__(self, *_):
        self.process.kill()
        self.process.wait()
        os.close(self.keyboard)

    def press(self, keys, expected):
        """Types the keys, and waits until the program draws the expected text."""
        os.write(self.keyboard, keys.encode())
        self.drawn, deadline = b"", time.monotonic() + 60
        while expected.encode() not in self.drawn:
            ready, _, _ = select.select([self.keyboard], [], [], max(deadline - time.monotonic(), 0))
            assert ready, f"it didn't draw {expected!r}, but {self.drawn!r}"
            self.drawn += os.read(self.keyboard, 65536)

    def quit(self):
        self.press("q", "\x1b[?1049l")  # This leaves the alternate screen.
        assert self.process.wait(60) == 0


def make_folder(folder, names):
    """Each file holds its first name, so it can be recognized later."""
    os.mkdir(folder)
    for name in names:
        with open(os.path.join(folder, name), "wb") as file:
            file.write(os.fsencode(name))


def contents(folder):
    found = {}
    for name in os.listdir(folder):
        if name != JOURNAL:
            with open(os.path.join(folder, name), "rb") as file:
                found[name] = os.fsdecode(file.read())
    return found


def undo(folder):
    with Renamer(folder) as renamer:
        if b"forget" not in renamer.drawn:  # After a crash, it opens on the undo screen.
            renamer.press("u", "forget")
        renamer.press("g", "sure?")
        renamer.press("y", "Steps")
        renamer.quit()


def prints_its_help():
    result = subprocess.run([os.environ["PROGRAM"], "--help"], capture_output=True, text=True)
    assert result.returncode == 0 and result.stdout.startswith("usage: renamer FOLDER")


def renames_odd_names_and_undoes_it():
    names = ["-rf.pdf", "caf\udce9.pdf", "line\nbreak.pdf", "日本語.pdf", "x" * 251 + ".pdf"]
    make_folder("odd", names)
    with Renamer("odd") as renamer:
        renamer.press(f"{INVOICES}gy", "Renamed")
        renamer.quit()
    assert sorted(contents("odd")) == [f"Invoice 00{n}.pdf" for n in range(1, 6)]
    assert sorted(contents("odd").values()) == sorted(names)

    undo("odd")
    assert contents("odd") == {name: name for name in names}


def wait_for_journal(folder, *names):
    """Waits until the journal has one of these files. It doesn't sleep, since a run is soon over."""
    deadline = time.monotonic() + 60
    while not any(os.path.exists(f"{folder}/{JOURNAL}/{name}") for name in names):
        assert time.monotonic() < deadline, f"the journal has none of {names}"


def stop_at(renamer, folder, run, stage, stop):
    """Confirms the job, and signals once the journal shows the run at that stage."""
    renamer.press("y", "wait")
    wait_for_journal(folder, f"{run}.{stage}.json", f"{run}.done.json")
    time.sleep(0.02)
    renamer.process.send_signal(stop)
    assert renamer.process.wait(60) == -stop


def stops_a_large_batch(stage, stop):
    """Reverses the numbers of many files, so that each is in a swap, and signals at that stage."""
    folder = f"{stage}-{stop.name}"
    names = [f"{n:05}.pdf" for n in range(1, 20_001)]
    make_folder(folder, names)
    with Renamer(folder) as renamer:
        renamer.press(f"{FIVE_DIGITS_ALONE}og", "sure?")
        stop_at(renamer, folder, "0001-1", stage, stop)
    assert sorted(contents(folder).values()) == names

    undo(folder)
    assert contents(folder) == {name: name for name in names}


def kills_the_undo_of_an_earlier_batch():
    names = [f"{n:05}.pdf" for n in range(1, 20_001)]
    make_folder("earlier", names)
    for steps in (f"aA{ENTER}", f"aB{ENTER}"):
        with Renamer("earlier") as renamer:
            renamer.press(steps + "gy", "Renamed")
    undo("earlier")
    with Renamer("earlier") as renamer:
        renamer.press("ug", "sure?")
        stop_at(renamer, "earlier", "0001-2", "parking", signal.SIGKILL)

    # On a fast disk, the undo may have finished before the kill.
    if not os.path.exists(f"earlier/{JOURNAL}/0001-2.done.json"):
        with Renamer("earlier") as renamer:
            assert b"forget" in renamer.drawn, "it didn't open on the undo screen"
        undo("earlier")
    assert contents("earlier") == {name: name for name in names}


def adds_scans_to_a_large_folder_on_two_days():
    tidy = [f"Invoice {n:03}.pdf" for n in range(1, 20_001)] + ["Thumbs.db", "caf\udce9 7"]
    make_folder("tidy", tidy + ["SCAN_1.PDF"])
    with Renamer("tidy") as renamer:
        renamer.press(f"/scan{ENTER}{INVOICES_GOING_ON}gy", "Renamed")
    with open("tidy/SCAN_1.PDF", "w") as file:
        file.write("second day")
    with Renamer("tidy") as renamer:
        renamer.press("sgy", "Renamed")
    added = {"Invoice 20001.PDF": "SCAN_1.PDF", "Invoice 20002.PDF": "second day"}
    assert contents("tidy") == {name: name for name in tidy} | added


def types_one_name_in_a_large_folder_and_repeats_the_batch():
    names = [f"scan{n}.pdf" for n in range(1, 20_001)]
    make_folder("typed", names)
    expected = {f"Invoice {n:03}.pdf": name for n, name in enumerate(names[:1] + names[2:], 1)}
    for keys in (f"{INVOICES}{TAB}{DOWN}{ENTER}Счёт{ENTER}", "s"):
        with Renamer("typed") as renamer:
            renamer.press(keys + "gy", "Renamed")
        assert contents("typed") == expected | {"Счёт.pdf": "scan2.pdf"}
        undo("typed")


def refuses_a_large_batch_whose_last_number_has_come_into_use():
    names = [f"scan{n}.pdf" for n in range(1, 20_001)]
    make_folder("taken", names)
    with Renamer("taken") as renamer:
        renamer.press(f"{INVOICES_GOING_ON}g", "sure?")
        with open("taken/invoice 20000.jpg", "w") as file:
            file.write("invoice 20000.jpg")
        renamer.press("y", "Problem")
    assert contents("taken") == {name: name for name in names + ["invoice 20000.jpg"]}


def puts_back_a_large_batch_whose_typed_file_is_replaced():
    names = [f"scan{n}.pdf" for n in range(1, 20_001)]
    make_folder("replaced", names)
    with open("newcomer", "w") as file:
        file.write("a longer newcomer")
    with Renamer("replaced") as renamer:
        renamer.press(f"{END}{ENTER}Credit note{ENTER}{INVOICES}g", "sure?")
        renamer.press("y", "wait")
        wait_for_journal("replaced", "0001.steps.json")
        renamer.process.send_signal(signal.SIGSTOP)
        os.waitpid(renamer.process.pid, os.WUNTRACED)

        # On a busy machine the batch may get there first, and then it has the right file.
        is_in_time = os.path.exists("replaced/scan20000.pdf")
        if is_in_time:
            os.replace("newcomer", "replaced/scan20000.pdf")
        renamer.process.send_signal(signal.SIGCONT)
        if b"Renamed" not in renamer.drawn:
            renamer.press("", 'scan20000.pdf":' if is_in_time else "Renamed")
    if is_in_time:
        assert contents("replaced") == {name: name for name in names} | {names[-1]: "a longer newcomer"}
    else:
        assert contents("replaced")["Credit note.pdf"] == names[-1]


prints_its_help()
renames_odd_names_and_undoes_it()
types_one_name_in_a_large_folder_and_repeats_the_batch()
adds_scans_to_a_large_folder_on_two_days()
refuses_a_large_batch_whose_last_number_has_come_into_use()
puts_back_a_large_batch_whose_typed_file_is_replaced()
stops_a_large_batch("parking", signal.SIGKILL)
stops_a_large_batch("placing", signal.SIGKILL)
stops_a_large_batch("parking", signal.SIGTERM)
kills_the_undo_of_an_earlier_batch()
