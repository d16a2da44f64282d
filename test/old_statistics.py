"""Fills an empty database so that its statistics mislead Postgres, for the scripts in this folder."""
from cell import ordered_cell
from database import needs_psql, sql, stop_gathering_statistics
from row_counts import LINES
from service import running_server


def new_project():
    """Returns a project of LINES lines that the statistics don't know of."""
    needs_psql()
    with running_server():
        tables = stop_gathering_statistics()
        finished = ordered_cell("finished", LINES // 2)
        for change in finished.revise(2):
            finished.approve(change)
            finished.answer(change, "accept")
        sql(f"analyze {', '.join(tables)}")
        return ordered_cell("new", LINES)


def shipped_project():
    """Returns a project whose lines but the first have each been shipped whole, and those deliveries."""
    cell = new_project()
    with running_server():
        return cell, [cell.deliver(line, "shipped", 5, "DN-1") for line in cell.lines[1:]]


def bulk_order():
    """Returns a project, its line that has half of the statistics' deliveries, and those deliveries."""
    shipped_project()
    with running_server():
        cell = ordered_cell("bulk", 1)
        line = cell.order(cell.parts[0], "confirmed", 2 * LINES)["id"]
        cell.revise(2 * LINES + 5)
        installments = [cell.deliver(line, "shipped", 1, f"DN-{number}") for number in range(LINES)]
    sql("analyze delivery")
    return cell, line, installments
