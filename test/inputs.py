"""Writes catalogs and KBART files, for the scripts in this folder. Each is renamed into place."""
import json
import os

REQUIRED_COLUMNS = """publication_title print_identifier online_identifier
    date_first_issue_online num_first_vol_online num_first_issue_online
    date_last_issue_online num_last_vol_online num_last_issue_online
    embargo_info coverage_depth""".split()


def write_catalog(journals, sources, held=None):
    """Its one institution has the sources that `held` names, or else all of them."""
    institutions = [{"name": "U", "sources": held or [source["name"] for source in sources]}]
    with open("new.json", "w") as file:
        file.write(json.dumps({"journals": journals, "sources": sources, "institutions": institutions}))
    os.rename("new.json", "catalog.json")


def write_kbart(name, rows, columns=(*REQUIRED_COLUMNS, "title_url")):
    with open("new.txt", "w") as file:
        print(*columns, sep="\t", file=file)
        for cells in rows:
            print(*cells, sep="\t", file=file)
    os.makedirs("kbart", exist_ok=True)
    os.rename("new.txt", f"kbart/{name}")


def run_of(first_year, volumes, per_volume):
    """Returns the issues of a journal that has one volume a year."""
    return [
        {
            "date": f"{first_year + volume}-{1 + issue * 12 // per_volume:02}",
            "volume": volume + 1,
            "issue": issue + 1,
        }
        for volume in range(volumes)
        for issue in range(per_volume)
    ]


def journals_of(count, issues):
    """Returns "Journal 0", "Journal 1" and so on, each with these issues."""
    return [{"titles": [f"Journal {n}"], "issues": issues} for n in range(count)]


def annuals(count):
    return journals_of(count, [{"date": 1900 + year, "volume": year} for year in range(100)])


def write_journals(count, held="Journal 0"):
    """The source's name says which catalog an answer came from."""
    write_catalog(annuals(count), [{"name": f"{count}", "holdings": [{"journal": held}]}])
