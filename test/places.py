#!/usr/bin/env python3
"""However the command line reaches a place, an output has it to itself or the run is refused."""
import itertools
import os
import socket
import subprocess
import tempfile

COLUMNS = b"id code\ngoods text\nvalue amount\n"
INPUT = b"A1,a,b,5\nA2\n"
SOURCES = {"FILE": "input", "-c": "columns"}
OUTPUTS = {
    "-o": b'A1,"a,b",5\n',
    "-u": b"A2\n",
    "-r": b"first_line,last_line,outcome,cost\n1,1,repaired,1\n2,2,no_fit,\n",
}

# Each of these leads to data/NAME, whether or not that exists.
ROUTES = ["data/{}", "data/../data/{}", "linked/{}", "links/{}", "links/far-{}"]


def write(path, contents):
    with open(path, "wb") as file:
        file.write(contents)


def read(path):
    with open(path, "rb") as file:
        return file.read()


def enter_new_folder():
    os.chdir(tempfile.mkdtemp(dir=TOP))
    write("columns", COLUMNS)
    write("input", INPUT)
    os.mkdir("data")
    os.mkdir("links")
    os.symlink("data", "linked")
    for name in "ab":
        os.symlink(f"../data/{name}", f"links/{name}")
        os.symlink(os.path.abspath(f"links/{name}"), f"links/far-{name}")


def run(paths, stdout=subprocess.DEVNULL):
    """Each input or output that isn't in `paths` gets a place of its own."""
    paths = {**SOURCES, "-u": "unresolved", **paths}
    command = [os.environ["PROGRAM"], paths.pop("FILE"), *itertools.chain(*paths.items())]
    return subprocess.run(command, stdout=stdout, stderr=subprocess.PIPE, timeout=30)


def expect_refusal(paths, **streams):
    result = run(paths, **streams)
    assert result.returncode == 2 and b"a file of its own" in result.stderr, (paths, result)


def outputs_keep_apart():
    for first, second in itertools.combinations(OUTPUTS, 2):
        for route, other_route in itertools.product(ROUTES, repeat=2):
            enter_new_folder()
            shared = {first: route.format("a"), second: other_route.format("a")}
            expect_refusal(shared)
            assert os.listdir("data") == []

            assert run({**shared, second: other_route.format("b")}).returncode == 1
            expect_refusal(shared)
            assert (read("data/a"), read("data/b")) == (OUTPUTS[first], OUTPUTS[second])


def inputs_are_kept():
    for (source, path), output, route in itertools.product(SOURCES.items(), OUTPUTS, ROUTES):
        enter_new_folder()
        shared = {source: "data/a", output: route.format("a")}
        os.rename(path, "data/a")
        contents = read("data/a")
        expect_refusal(shared)
        assert read("data/a") == contents

        assert run({source: route.format("a"), output: "data/b"}).returncode == 1
        assert read("data/b") == OUTPUTS[output]


def a_named_pipe_has_one_use():
    enter_new_folder()
    os.mkfifo("data/a")
    for output, other, route in itertools.product(OUTPUTS, [*SOURCES, *OUTPUTS], ROUTES):
        if other != output:
            expect_refusal({output: route.format("a"), other: "data/a"})


def standard_output_has_one_use():
    enter_new_folder()
    near, far = socket.socketpair()
    with near, far, open("printed", "wb") as file:
        for stdout, output in itertools.product([file, subprocess.PIPE, far], ["-u", "-r"]):
            expect_refusal({output: "/dev/stdout"}, stdout=stdout)

    for output, contents in OUTPUTS.items():
        assert run({"-o": "mended", output: "/dev/stdout"}, subprocess.PIPE).stdout == contents


def a_socket_is_both_input_and_output():
    enter_new_folder()
    near, far = socket.socketpair()
    with near, far:
        near.sendall(INPUT)
        near.shutdown(socket.SHUT_WR)
        command = [os.environ["PROGRAM"], "-c", "columns", "-u", "unresolved"]
        result = subprocess.run(command, stdin=far, stdout=far, stderr=subprocess.PIPE, timeout=30)
        assert result.returncode == 1 and near.recv(100) == OUTPUTS["-o"], result


TOP = os.getcwd()
outputs_keep_apart()
inputs_are_kept()
a_named_pipe_has_one_use()
standard_output_has_one_use()
a_socket_is_both_input_and_output()
