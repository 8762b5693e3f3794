// These tests run the real main on a simulated network and clock.
import server/scenarios {
  becomes_true, checkpoint, move_clock, reload_config, run_command, send_sigterm, udp_connect_to,
  wait, write_bytes, write_file,
}
import system
import ./sample_catalogs { catalog_of, catalog_of_run, demo, holding_of, source_of, yearly_covers }
import ./sample_messages {
  answer_in, available, citation_of, embargoed, not_held, reply_with, request_for, unknown_journal,
}
import ./samples { kbart_columns, kbart_line, kbart_of }

with scenarios

// The server is given --kbart only if there's a `v_txt`.
data Files { catalog: Text, v_txt: Text? = none }

const demo_files: Files = Files { catalog: demo }

fn vendor_files(rows: [Text]) -> Files {
  Files { catalog: catalog_of([source_of(kbart: "v.txt")]), v_txt: kbart_of(rows) }
}

// Runs a scenario on 2027-01-08. With `autostart`, the server is up, and has the client "page".
fn with_server(given: Files, autostart: Bool = true, read_time: Duration = 0s, scenario: fn()) {
  var arguments: List<Str> = ["--listen", "127.0.0.1:8090", "--catalog", "catalog.json"]
  var files: List<(Str, [u8])> = [("catalog.json", given.catalog.bytes)]
  if given.v_txt is some(file) {
    arguments.extend(["--kbart", "kbart"])
    files.push(("kbart/v.txt", file.bytes))
  }

  scenarios.run(
    () => with Fs = SlowReads { delay: read_time } { main() },
    autostart: autostart,
    settings: arguments,
    files: files,
    () => {
      set_clock("2027-01-08T12:00:00Z")
      if autostart { udp_connect_to("page", scenarios.port) }
      scenario()
    },
  )
}

// Work takes no time in a scene, so this is what makes a load last. It delays each file's contents.
type SlowReads { delay: Duration }

SlowReads is Fs {
  forward begin,
    write,
    list,
    list_with_stat,
    stat_path,
    prefetch,
    mkdir,
    mkdir_above,
    rename,
    remove

  fn read(self, at: system.At, max_bytes: Int) -> Fs.read {
    contents = Fs.read(at, max_bytes)
    if @delay == 0s or tasks.sleep(@delay) is :woke { contents } else { :canceled }
  }
}

fn set_clock(timestamp: Str) {
  move_clock((time.parse(timestamp) else panic("that isn't a timestamp")) - Clock.now())
}

// Sends a datagram, and returns the reply, or "" if there's none within a second.
fn send(client: Str, datagram: [u8]) -> Text {
  write_bytes(client, datagram, 1s).bytes().utf8_lossy()
}

test "a request is answered, even after a datagram that wasn't one" {
  with_server(demo_files, () => {
    expect send("page", "hello") == ""
    expect send("page", request_for([citation_of("Nowhere")], "Lakeside"))
      == reply_with([unknown_journal])
  })
}

test "a request that repeats its id or citations, or isn't UTF-8, gets no reply" {
  members = `"institution":"Northfield","citations":[]}`
  with_server(demo_files, () => {
    expect send("page", `{"id":"a","id":"b",` + members) == ""
    expect send("page", `{"citations":[],` + members) == ""
    expect send("page", concat([`{"note":"`, [0xe9], `",`, members])) == ""
    expect send("page", `{` + members) == `{"answers":[]}`
  })
}

test "a second server on the same address exits with 1, and the first still answers" {
  with_server(demo_files, () => {
    ended = run_command("--listen 127.0.0.1:8090 --catalog catalog.json")
    expect ended.exit_code == 1 and ended.stdout == "" and ended.stderr.contains("in use")
    expect send("page", request_for([])) == reply_with([])
  })
}

test "the server doesn't start without a sound catalog" {
  with_server(Files { catalog: "[" }, autostart: false, () => {
    ended = run_command("--listen 127.0.0.1:8090 --catalog {each("catalog.json", "absent.json")}")
    expect ended.exit_code == 2 and ended.stderr.contains("can't load the catalog")
  })
}

test "SIGTERM stops the server cleanly" {
  with_server(demo_files, () => {
    since = checkpoint()
    send_sigterm()
    expect since.exit_codes() == [0] and checkpoint().at - since.at < 1000
  })
}

test "an embargo lifts at midnight UTC, while the server runs" {
  request = request_for([citation_of("1111-1119", `"volume":8`)], "Lakeside")
  with_server(demo_files, () => {
    set_clock("2027-05-31T23:59:50Z")
    expect send("page", request) == reply_with([embargoed("Scholars Archive", "2027-06-01")])
    move_clock(10s)
    expect send("page", request) == reply_with([available("Scholars Archive")])
  })
}

// Asks twice about an issue that the demo's Print Stacks has. The request's id is the client's
// name.
fn ask_twice(client: Str) -> Text {
  send(client, request_for(List.filled(2, citation_of("Pond Life", `"date":"2023"`)), id: client))
}

fn available_twice(client: Str, source: Str) -> Text {
  reply_with(List.filled(2, available(source)), id: client)
}

fn reload_catalog(contents: Str) { reload_config([("catalog.json", contents.bytes)]) }

fn move_to_annex() {
  reload_catalog(catalog_of([source_of([holding_of("Pond Life")], name: "Annex")]))
}

test "a new catalog is taken up, and a broken one leaves the last good one in use" {
  with_server(demo_files, () => {
    reload_catalog(demo[..demo.size / 2])
    expect ask_twice("page") == available_twice("page", "Print Stacks")
    move_to_annex()
    expect ask_twice("page") == available_twice("page", "Annex")
  })
}

test "clients that ask during a reload each get their own reply, from one catalog" {
  clients = ["a", "b", "c"]
  with_server(demo_files, () => {
    for client in clients { udp_connect_to(client, scenarios.port) }
    (replies, _) = simulate(
      only: [],
      () => tasks.all(() => tasks.map(clients, client => ask_twice(client)), move_to_annex),
    )
    for at, client in clients {
      expect ["Print Stacks", "Annex"].any(source => replies[at] == available_twice(client, source))
    }
  })
}

test "clients that send vague requests together are each answered" {
  clients = ["a", "b", "c", "d"]
  request = request_for(List.filled(50, citation_of("J")))
  with_server(demo_files, () => {
    reload_catalog(catalog_of_run(yearly_covers(101)))
    for client in clients { udp_connect_to(client, scenarios.port) }
    replies = simulate(only: [], () => tasks.map(clients, client => send(client, request)))
    expect replies.all(reply => reply == reply_with(List.filled(50, available())))
  })
}

// Returns Northfield's answer for a year of Pond Life.
fn ask_about(year: Int) -> Text? {
  answer_in(send("page", request_for([citation_of("Pond Life", `"date":` + "{year}")])))
}

const from_2025: Text = kbart_of([kbart_line(first: "2025||")])

test "each load reads the KBART files, and logs just their counts" {
  with_server(vendor_files([kbart_line(), kbart_line(depth: "abstracts")]), () => {
    expect ask_about(2024) == available()
    reload_config([("kbart/v.txt", from_2025.bytes)])
    expect ask_about(2024) == not_held
    expect scenarios.Checkpoint {}.log_lines().filter(line => line.contains("v.txt"))
      == ["loaded v.txt: 1 used, 1 skipped", "loaded v.txt: 1 used, 0 skipped"]
  })
}

test "the server doesn't start without a source's KBART file" {
  (option, reason) = each(("", "needs the option --kbart"), ("--kbart elsewhere", "v.txt"))
  with_server(vendor_files([]), autostart: false, () => {
    ended = run_command("--listen 127.0.0.1:8090 --catalog catalog.json {option}")
    expect ended.exit_code == 2 and ended.stderr.contains(reason)
  })
}

const check = "--check --catalog catalog.json --kbart kbart"

test "--check reports on each source's file, in the catalog's order, and doesn't listen" {
  sources = [
    source_of(kbart: "Z list.txt", name: "Z"),
    source_of([], name: "Own"),
    source_of(kbart: "v.txt"),
    source_of([holding_of("Pond Life")], kbart: "Z list.txt", name: "Again"),
  ]
  rows: List<Text> = [kbart_line("Nowhere||"), "", kbart_line(), "short"]
  with_server(vendor_files(rows), autostart: false, () => {
    write_file("catalog.json", catalog_of(sources))
    write_file("kbart/Z list.txt", from_2025)
    ended = run_command(check + each("", " --listen 127.0.0.1:8090"))
    expect ended.exit_code == 0 and ended.stderr == ""
    expect ended.stdout.lines() == [
      "Z list.txt: 1 used, 0 skipped",
      `v.txt:2: no journal has the title "Nowhere"`,
      "v.txt:5: the row stops short of print_identifier",
      "v.txt: 1 used, 2 skipped",
      "Z list.txt:2: the source's own holdings name this journal, and are used instead",
      "Z list.txt: 0 used, 1 skipped",
    ]
  })
}

test "--check reports a row once, for its first fault" {
  rows = [
    kbart_line("||", first: "Spring||", embargo: "1 year", depth: "abstracts"),
    kbart_line("||", first: "Spring||", embargo: "1 year", depth: "fulltext"),
    kbart_line("||", embargo: "1 year", depth: "fulltext"),
    kbart_line("||", depth: "fulltext"),
  ]
  with_server(vendor_files(rows), autostart: false, () => {
    ended = run_command(check)
    lines = ended.stdout.lines()
    expect ended.exit_code == 0
    expect lines[0].starts_with("v.txt:2: coverage_depth ")
    expect lines[1].starts_with("v.txt:3: date_first_issue_online ")
    expect lines[2].starts_with("v.txt:4: embargo_info ")
    expect lines[3..] == ["v.txt:5: the row has no identifier or title", "v.txt: 0 used, 4 skipped"]
  })
}

test "--check reports an unlisted last volume beside the year 9999, but not beside 2099" {
  with_server(vendor_files([kbart_line(last: "9999-12-31|9|")]), autostart: false, () => {
    expect run_command(check).stdout.lines() == [
      "v.txt:2: the last volume or issue names an issue that the journal doesn't list",
      "v.txt: 0 used, 1 skipped",
    ]
    write_file("kbart/v.txt", kbart_of([kbart_line(last: "2099-12-31|9|")]))
    expect run_command(check).stdout == "v.txt: 1 used, 0 skipped\n"
  })
}

test "--check refuses a file outside the folder, even if it's there" {
  with_server(vendor_files([]), autostart: false, () => {
    write_file("catalog.json", catalog_of([source_of(kbart: "../v.txt")]))
    write_file("v.txt", from_2025)
    ended = run_command(check)
    expect ended.exit_code == 2 and ended.stdout == "" and ended.stderr.contains("plain name")
  })
}

test "a row's title_url is passed on if it's a link, and the row is used either way" {
  link = "HTTPS://v.example/j?id=1&t=%C3%A9"
  (column, cell, is_link) = each(
    ("|title_url", "|  HTTPS://v.example/j?id=1&t=%C3%A9 ", true),
    ("|title_url", "|n/a", false),
    ("|title_url", "|javascript:alert(1)", false),
    ("|title_url", "", false),
    ("", "", false),
  )
  url = if is_link { link } else { "" }
  with_server(vendor_files([]), () => {
    file = kbart_of([kbart_line() + cell], kbart_columns + column)
    reload_config([("kbart/v.txt", file.bytes)])
    expect ask_about(2025) == available(url: url)
    expect run_command(check) == scenarios.CommandResult { stdout: "v.txt: 1 used, 0 skipped\n" }
  })
}

test "a KBART file's lines may end in CR, LF or CRLF" {
  lines: List<Text> = [
    "{kbart_columns}|title_url|publisher_name",
    "{kbart_line()}|https://v.example/pl|",
    "",
    "{kbart_line("|1111-1119|", depth: "abstracts")}||",
  ]
  endings = each(["\r"; 4], ["\n"; 4], ["\r\n"; 4], ["\r", "\n", "\r\n", "\r"])
  file = List.filled_by(4, at => lines[at] + endings[at]).join("").replace("|", "\t")
  with_server(vendor_files([]), () => {
    reload_config([("kbart/v.txt", file.bytes)])
    expect ask_about(2025) == available(url: "https://v.example/pl")
    expect run_command(check).stdout.lines() == [
      `v.txt:4: coverage_depth is "abstracts", but must be fulltext or blank`,
      "v.txt: 1 used, 1 skipped",
    ]
  })
}

test "--check names the holding whose url isn't a link" {
  url = each(`"www.v.example"`, `""`, "7")
  source = source_of([holding_of("Pond Life", `"url":` + url)])
  with_server(vendor_files([]), autostart: false, () => {
    write_file("catalog.json", catalog_of([source]))
    ended = run_command(check)
    expect ended.exit_code == 2 and ended.stderr.contains(`"sources[0].holdings[0].url": `)
  })
}

test "only --check can do without --listen" {
  with_server(demo_files, autostart: false, () => {
    expect run_command("--check --catalog catalog.json") == scenarios.CommandResult {}
    ended = run_command("--catalog catalog.json")
    expect ended.exit_code == 2
      and ended.stderr == "journal-access: --listen is needed (see --help)\n"
  })
}

// Renames a new file over the old one, and sends no signal.
fn replace_file(path: Path, contents: [u8]) {
  scenarios.main_host().run_function(() => io.save(path, contents) catch e { panic("{e}") })
}

test "a KBART file that's replaced is taken up, and a broken one leaves the answers as they were" {
  with_server(vendor_files([kbart_line()]), () => {
    wait(each(0s, 20s))
    expect ask_about(2024) == available()
    replace_file("kbart/v.txt", from_2025)
    expect becomes_true(8s, () => ask_about(2024) == not_held)

    since = checkpoint()
    replace_file("kbart/v.txt", kbart_of([kbart_line()]).replace("embargo_info", "notes"))
    expect becomes_true(8s, () => since.was_logged("lacks the column embargo_info"))
    expect ask_about(2024) == not_held and run_command(check).exit_code == 2
  })
}

test "a file that a new catalog names is watched, even before it's there" {
  with_server(vendor_files([kbart_line()]), () => {
    replace_file("catalog.json", catalog_of([source_of(kbart: "w.txt")]))
    wait(100s)  // By now, the failed reload is seldom retried.
    expect ask_about(2024) == available()
    replace_file("kbart/w.txt", from_2025)
    expect becomes_true(8s, () => ask_about(2024) == not_held)
    replace_file("kbart/w.txt", kbart_of([kbart_line()]))
    expect becomes_true(8s, () => ask_about(2024) == available())
  })
}

test "a file that has been emptied doesn't hold up a catalog that no longer names it" {
  with_server(vendor_files([kbart_line()]), () => {
    replace_file("kbart/v.txt", "")
    wait(20s)
    expect ask_about(2024) == available()
    reload_catalog(catalog_of([source_of([])]))
    expect ask_about(2024) == not_held
  })
}

test "nothing is loaded for a file that isn't named, or for one that's still being written" {
  with_server(vendor_files([kbart_line()]), () => {
    wait(20s)
    since = checkpoint()
    replace_file("kbart/other.txt", from_2025)
    wait(20s)
    for count in 1..=30 {
      write_file("kbart/v.txt", kbart_of(List.filled(count, kbart_line())))
      wait(500ms)
    }

    wait(60s)
    expect since.log_lines() == ["loaded v.txt: 30 used, 0 skipped", "reload: done"]
  })
}

type Change = replace_v | replace_w | name_v | name_w | signal

test "however changes and signals are timed, the latest files end up in use" (
  changes: [(Change, u8); 6],
) {
  with_server(vendor_files([]), () => {
    var rows: Map<Text, Int> = Map.of_pairs([("v.txt", 0), ("w.txt", 0)]), named = "v.txt"
    replace_file("kbart/w.txt", kbart_of([]))
    for at, (change, pause) in changes {
      name: Text = if change is :replace_v | :name_v { "v.txt" } else { "w.txt" }
      match change {
        :replace_v | :replace_w => {
          rows[name] = at + 1
          replace_file("kbart/{name}", kbart_of(List.filled(at + 1, kbart_line())))
        }
        :name_v | :name_w => {
          named = name
          replace_file("catalog.json", catalog_of([source_of(kbart: name)]))
        }
        :signal => reload_config([])
      }

      wait(50ms * pause)
    }

    // A catalog that's replaced twice may get its old inode back, and then takes a second check.
    wait(loading.catalog_check_interval * 2 + 1s)
    counts = scenarios.Checkpoint {}.log_lines().filter(line => line.starts_with("loaded "))
    expect counts.last() == "loaded {named}: {rows[named]} used, 0 skipped"
  })
}

test "however slow the loads and fast the batch, each is served, and the last file is too" (
  slowness: u8,
  changes: [(Bool, u8); 8],
) {
  read_time = 15ms * slowness
  with_server(vendor_files([]), read_time: read_time, () => {
    for at, (has_signal, pause) in changes {
      replace_file("kbart/v.txt", kbart_of(List.filled(at + 1, kbart_line())))
      if has_signal { reload_config([]) }
      wait(20ms * pause)
    }

    wait(read_time * 4 + 8s)  // This is time for two loads, each of two files.
    logged = scenarios.Checkpoint {}.log_lines().filter(line => line != "reload: done")
    expect logged.filter(line => not line.starts_with("loaded ")) == []
    expect logged.last() == "loaded v.txt: 8 used, 0 skipped"
  })
}

test "a reload is served on time during a batch, whenever the files change" {
  pause = each(500ms, 1s, 2s, 3s)
  with_server(vendor_files([kbart_line()]), read_time: 4s, () => {
    wait(30s + each(0s, 500ms, 3s))
    replace_file("catalog.json", catalog_of([source_of(kbart: "v.txt", name: "Other")]))
    due = Clock.now() + 9s
    reload_config([])
    while Clock.now() < due {
      replace_file("kbart/v.txt", kbart_of([kbart_line()]))
      wait(pause)
    }

    expect ask_about(2024) == available("Other")
  })
}

test "SIGTERM doesn't wait for a reload, or for the one that's due after it" {
  with_server(vendor_files([]), read_time: 4s, () => {
    wait(30s)
    reload_config([])
    wait(1s * each(0..7))
    replace_file("kbart/v.txt", from_2025)
    wait(each(0s, 2500ms))
    since = checkpoint()
    send_sigterm()
    expect since.exit_codes() == [0] and checkpoint().at - since.at < 1000
  })
}
