#!/usr/bin/env python3
# Settles a city of commuters with the built program, $PROGRAM, and checks the totals. It runs in an
# empty folder. The optional argument is the number of cards, each of which makes 140 taps.
import json
import os
import subprocess
import sys
from decimal import Decimal

cards = int(sys.argv[1]) if len(sys.argv) > 1 else 10_000
days = range(1, 21)
bus_routes = [f"R{number}" for number in range(300)]


def write_json(name, value):
    with open(name, "w") as file:
        json.dump(value, file)


agreement = {
    "operators": [{"name": "Bus"}, {"name": "Metro"}, {"name": "Cable", "minimum": 10**12}],
    "opening_reserve": 1000,
    "boarding_percent": 40,
    "transfer_minutes": 90,
    "max_transfers": 2,
    "max_ride_minutes": 120,
    "repeat_seconds": 60,
}
write_json("agreement.json", agreement)
write_json("routes.json", [
    *({"name": name, "operator": "Bus", "typical_km": 2} for name in bus_routes),
    {"name": "M", "operator": "Metro", "lines": [{f"S{km}": km for km in range(500)}]},
])
with open("fares.csv", "w") as file:
    file.write("route,fare,transfer_fare\n")
    file.writelines(f"{name},7.00,3.00\n" for name in bus_routes + ["M"])

# Every fifth card has a pass.
pass_holders = range(0, cards, 5)
with open("passes.csv", "w") as file:
    file.write("id,card,seller,price,valid_from,valid_until\n")
    for card in pass_holders:
        file.write(f"P{card},C{card},Metro,300,2027-01-01T00:00:00-06:00,2027-02-01T00:00:00-06:00\n")

# Each day, everyone rides 2 km by bus and 8 km by metro, there and back, and taps once too often.
with open("taps.csv", "w") as file:
    file.write("card,time,route,stop,direction\n")
    for day in days:
        for card in range(cards):
            bus, home, work = bus_routes[card % 300], f"S{card % 490}", f"S{card % 490 + 8}"
            for clock, route, stop, direction in [
                ("07:00:00", bus, "", "entry"),
                ("07:00:05", bus, "", "entry"),
                ("07:20:00", "M", home, "entry"),
                ("07:40:00", "M", work, "exit"),
                ("17:00:00", "M", work, "entry"),
                ("17:20:00", "M", home, "exit"),
                ("17:30:00", bus, "", "entry"),
            ]:
                file.write(f"C{card},2027-01-{day:02}T{clock}-06:00,{route},{stop},{direction}\n")


def settle():
    return subprocess.run([os.environ["PROGRAM"], "."], check=True, capture_output=True, text=True).stdout


def expect_last_figure(label, expected):
    line = next(line for line in report.splitlines() if line.strip().startswith(label))
    assert Decimal(line.split()[-1].replace(",", "")) == expected, f"{line}: expected {expected}"


report = settle()
collected = (cards - len(pass_holders)) * len(days) * 2 * 10 + len(pass_holders) * 300
expect_last_figure("repeated", cards * len(days))
expect_last_figure("Journeys", cards * len(days) * 2)
expect_last_figure("Fares collected", collected)
expect_last_figure("Bus", collected * Decimal("0.32"))
expect_last_figure("Metro", collected * Decimal("0.68"))
expect_last_figure("Cable", 1000)

# Now every third card is a student's, at half price, and the city makes up half of the discounts.
students = range(0, cards, 3)
reduced_journeys = sum(card not in pass_holders for card in students) * len(days) * 2
discounts = reduced_journeys * 5
write_json("agreement.json", {**agreement, "subsidy_limit": discounts // 2})
with open("fares.csv", "w") as file:
    file.write("route,fare,transfer_fare,class\n")
    file.writelines(f"{name},7.00,3.00,\n{name},3.50,1.50,student\n" for name in bus_routes + ["M"])
with open("cards.csv", "w") as file:
    file.write("card,class,valid_from,valid_until\n")
    for day in days:
        for card in students:
            file.write(f"C{card},student,2027-01-{day:02}T00:00:00-06:00,2027-01-{day + 1:02}T06:00:00-06:00\n")

report = settle()
collected -= discounts // 2
expect_last_figure("student", discounts)
expect_last_figure("from the city", discounts // 2)
expect_last_figure("Fares collected", collected)
expect_last_figure("Bus", collected * Decimal("0.32"))
expect_last_figure("Metro", collected * Decimal("0.68"))

# Now the reserve has advanced the cable car 400 of its top-up.
agreement["operators"][2]["advance"] = 400
write_json("agreement.json", {**agreement, "subsidy_limit": discounts // 2})

report = settle()
expect_last_figure("Fares collected", collected)
expect_last_figure("to guarantees", -1000)
expect_last_figure("Cable", 400)
payments = [line.split() for line in report.split("\n\n")[-1].splitlines()[1:]]
assert sum(Decimal(amount.replace(",", "")) for _, to, amount in payments if to == "Cable") == 600, payments

# January's period has all of those taps. Then one more pass is sold, which began long before them.
period = {"from": "2027-01-01T00:00:00-06:00", "until": "2027-02-01T00:00:00-06:00"}
write_json("agreement.json", {**agreement, "subsidy_limit": discounts // 2, "period": period})
assert settle() == report

with open("passes.csv", "a") as file:
    file.write("old,C0,Metro,1500,2026-07-01T00:00:00-06:00,2027-01-01T06:00:00-06:00\n")

report = settle()
assert report.startswith("Warning: taps may be missing for passes worth 1,500.00.\n\nTaps "), report
expect_last_figure("Fares collected", collected + 1500)
