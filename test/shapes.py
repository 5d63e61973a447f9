"""Large files in shapes that could make the search slow. A file is a list of rows of text."""


def numbers(rng, count, below):
    return [str(number) for number in rng.choices(range(below), k=count)]


def with_ids(rows):
    return [[str(number), *row] for number, row in enumerate(rows)]


def measurements(rng, count, width):
    return [numbers(rng, width, 1_000_000) for _ in range(count)]


def people(rng, count, countries, years, figures):
    """Each has an id, and the figures that a country and a year fix."""
    facts = [[str(c), str(y), *numbers(rng, figures, 100_000)] for c in range(countries) for y in range(years)]
    return with_ids(rng.choices(facts, k=count))


def survey(rng, count, width, late_rows, early_answers=5, late_answers=5):
    """Only the last rows answer the second half of the questions."""
    early, late = ([str(answer + 1) for answer in range(n)] for n in (early_answers, late_answers))
    half = width // 2
    rest = lambda row: rng.choices(late, k=half) if row >= count - late_rows else [""] * half
    return [rng.choices(early, k=half) + rest(row) for row in range(count)]


def flags(rng, count, width, most):
    """Each column is 1 in up to `most` rows, and 0 in the others."""
    rows = [["0"] * width for _ in range(count)]
    for column in range(width):
        for row in rng.sample(rows, rng.randint(1, most)):
            row[column] = "1"
    return rows


ORDERS = {
    "as made": lambda rng, rows: rows,
    "reversed": lambda rng, rows: rows[::-1],
    "shuffled": lambda rng, rows: rng.sample(rows, len(rows)),
    "sorted": lambda rng, rows: sorted(rows, key=lambda row: row[1:]),
}


def save(path, rows):
    with open(path, "w", encoding="utf-8") as out:
        out.write(",".join(f"c{column}" for column in range(len(rows[0]))) + "\n")
        out.writelines(",".join(row) + "\n" for row in rows)
