#!/usr/bin/env python3
"""Runs the built program, $PROGRAM, on thousands of files and on a few extreme ones."""
import os
import random
import subprocess
from pathlib import Path


def run(*arguments, exit_code=0):
    done = subprocess.run([os.environ["PROGRAM"], *arguments], capture_output=True, text=True)
    assert done.returncode == exit_code, (arguments, done.returncode, done.stdout[:999], done.stderr)
    return done.stdout


def seconds(*arguments):
    """The processor time that a run takes, which other work on the machine hardly changes."""
    before = os.times()
    run(*arguments)
    after = os.times()
    return after.children_user - before.children_user


def save(folder, documents):
    Path(folder).mkdir()
    for number, document in enumerate(documents):
        Path(f"{folder}/{number:04}.xml").write_text(document)


def numbered(template, numbers):
    """A copy of the template for each number, which takes the place of its #."""
    return [template.replace("#", str(number)) for number in numbers]


def in_root(template, numbers):
    return f"<r>{''.join(numbered(template, numbers))}</r>"


def order(rng, number):
    def sometimes(xml):
        return xml if rng.random() < 0.4 else ""

    items = "".join(
        f'<item sku="K-{rng.randrange(9999)}"><qty>{rng.randint(1, 50)}</qty>'
        f'<price currency="EUR">{rng.randrange(99999) / 100:.2f}</price>'
        f"{sometimes('<gift>true</gift>')}</item>"
        for _ in range(rng.randint(1, 40))
    )
    return (
        f'<order id="{number}"><placed>2026-03-{rng.randint(10, 28)}</placed>'
        f"<customer><name>Shop {rng.randrange(300)}</name>{sometimes('<vat>DE1</vat>')}</customer>"
        f"{items}{sometimes('<note>Ring twice</note>')}</order>"
    )


def test_thousands_of_files():
    rng = random.Random(1)
    orders = [order(rng, number) for number in range(5000)]
    save("clean", orders)
    orders[7] = orders[7].replace("<qty>", "<qty>about ", 1)
    orders[1234] = orders[1234].replace(' currency="EUR"', "", 1)
    orders[4999] = orders[4999].replace("</customer>", "<name>Again</name></customer>")
    orders[2500] = orders[2500].replace('"EUR"', '"EURO"', 1)
    save("pile", orders)
    rng.shuffle(orders)
    save("shuffled", orders)

    culprits = {"pile/0007.xml", "pile/1234.xml", "pile/2500.xml", "pile/4999.xml"}
    report = run("learn", "pile", "-o", "pile.schema")
    assert {line.strip() for line in report.splitlines() if line.startswith("  ")} == culprits
    assert run("check", "pile.schema", "pile") == "5,000 of 5,000 files passed.\n"

    run("learn", "shuffled", "-o", "shuffled.schema")
    assert Path("shuffled.schema").read_bytes() == Path("pile.schema").read_bytes()

    assert run("learn", "clean", "-o", "clean.schema").endswith("No shape is rare.\n")
    failures = run("check", "clean.schema", "pile", exit_code=1).splitlines()[:-1]
    assert {line.split(":")[0] for line in failures} == culprits


def test_extreme_files():
    names = [f"<k{number}/>" for number in range(20_000)]
    piles = {
        "deep": ["<a>" * 200_000 + "</a>" * 200_000],
        "long": ["<r>" + "<a>1</a>" * 200_000 + "</r>"],
        "wide": [f"<r>{''.join(names)}</r>", f"<r>{''.join(reversed(names))}</r>"],
        "blob": [f"<r a='{'x' * 10_000_000}'/>"],
    }
    for folder, documents in piles.items():
        save(folder, documents)
        run("learn", folder, "-o", f"{folder}.schema")
        run("check", f"{folder}.schema", folder)


def test_many_optional_children():
    save("sparse", ["<r>" + "".join(f"<i><k{n}/></i>" for n in range(30_000)) + "</r>"])
    learning = seconds("learn", "sparse", "-o", "sparse.schema")
    checking = seconds("check", "sparse.schema", "sparse")
    assert checking < 4 * learning + 1, (learning, checking)


def test_time_grows_with_the_input():
    """Eight times the input may take twice as long as that, but not the 64 times of a square."""
    piles = {
        "names": lambda size: [in_root("<k#/>", range(size))],
        "children": lambda size: [in_root("<i><k#/></i>", range(size))],
        "attributes": lambda size: [in_root("<i k#=''/>", range(size))],
        "nesting": lambda size: [
            "".join(numbered("<k#>", range(size)) + numbered("</k#>", range(size)[::-1]))
        ],
        "files": lambda size: numbered("<r><a#/><b#/><c#/></r>", range(size // 3)),
    }
    for name, documents in piles.items():
        times = []
        for size in 4_000, 32_000:
            folder = f"{name}{size}"
            save(folder, documents(size))
            times.append((seconds("learn", folder, "-o", "out"), seconds("check", "out", folder)))
        assert all(large < 16 * small + 1 for small, large in zip(*times)), (name, times)


def test_many_rare_orders():
    """Neither the pairs of a wide element nor a child that's in every lineup may cost a square."""

    def piles(size):
        up, down = range(size), range(size)[::-1]
        usual, swapped = in_root("<i><a/><k#/></i>", up), in_root("<i><k#/><a/></i>", up)
        return {
            "reversed": [in_root("<k#/>", up), in_root("<k#/>", up), in_root("<k#/>", down)],
            "swapped": [usual, usual, swapped],
            "distant": [usual, in_root("<i><k#/><x/><a/></i>", up), swapped],
        }

    for name in piles(0):
        times = []
        for size in 2_000, 16_000:
            save(f"{name}{size}", piles(size)[name])
            times.append(seconds("learn", f"{name}{size}", "-o", "out", "--rare", "34"))
        assert times[1] < 16 * times[0] + 1, (name, times)

    report = run("learn", "distant16000", "-o", "out", "--rare", "34")
    assert report.count(" (1 of 3 files)\n  distant16000/0000.xml") == 16_000


def test_many_entities():
    chain = "".join(f'<!ENTITY e{n + 1} "&e{n};">' for n in range(1_000))
    start = f'<!DOCTYPE r SYSTEM "r.dtd" [<!ENTITY e0 "1">{chain}]><r>' + '<a b="&e9;"/>' * 50_000
    save("entities", [start + '<a b="&e1000;"/></r>', start + '<a b="&e1001;"/></r>'])
    report = run("learn", "entities", "-o", "out", exit_code=1)
    assert "0001.xml: left out, as it isn't XML: undefined entity &e1001;" in report
    assert "@b  integer" in Path("out").read_text()


def test_long_lists():
    def pile(letter):
        return (
            "<r>" + "".join(f"<id>{letter}{file}-{n}</id>" for n in range(50_000)) + "</r>"
            for file in range(2)
        )

    save("ids", [*pile("a"), *["<r><id>x</id><id>x</id></r>"] * 38])
    report = run("learn", "ids", "-o", "ids.schema", "--code", "id")
    assert report.count("(1 of 40 files)") == 100_000
    assert run("check", "ids.schema", "ids") == "40 of 40 files passed.\n"

    save("new_ids", pile("b"))
    problems = run("check", "ids.schema", "new_ids", exit_code=1)
    assert problems.count("not one of 100,001 codes") == 100_000

    plain = seconds("learn", "ids", "-o", "out")
    assert seconds("learn", "ids", "-o", "out", "--code", "id") < 8 * plain + 1
    assert seconds("check", "ids.schema", "ids") < 8 * plain + 1

    save("long_code", [f"<r a='{'x' * 10_000_000}'/>"])
    run("learn", "long_code", "-o", "out", "--code", "@a")
    assert Path("out").stat().st_size > 10_000_000
    run("check", "out", "long_code")


def test_many_given_kinds():
    save("blocks", ["<r>" + "".join(f"<k{n}><v>{n}</v></k{n}>" for n in range(30_000)) + "</r>"])
    kinds = ["--kind", "v=decimal"] + [f"--kind=k{n}=text" for n in range(5_000)]
    plain = seconds("learn", "blocks", "-o", "out")
    assert seconds("learn", "blocks", "-o", "out", *kinds) < 4 * plain + 1
    schema = Path("out").read_text()
    assert schema.count("  v  decimal  #") == 30_000 and schema.count("empty | text") == 5_000
    run("check", "out", "blocks")

    run("learn", "blocks", "-o", "out", "--kind", "v=date", exit_code=2)
    assert Path("out").read_text() == schema


test_thousands_of_files()
test_extreme_files()
test_many_optional_children()
test_time_grows_with_the_input()
test_many_rare_orders()
test_many_entities()
test_long_lists()
test_many_given_kinds()
