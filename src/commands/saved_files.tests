// A kitchen.json that's damaged, or that an older version of the program wrote.
import server/scenarios { read_file, run_command, write_file }
import ../helpers { plain_lines }
import ../main { output_of, refused, with_freezer, with_kitchen }

// This was saved on 1 January, when a tub had one date. #4 was made with a `use by` of the 20th.
const one_date_file = `{"kitchen":{"night":20819,"last_number":5,"tubs":[`
  + `{"number":2,"name":"praline mousse","grams":400.0,"made":20819,"ready":20819,`
  + `"use_by":20821,"is_date_inherited":true,"state":"fresh"},`
  + `{"number":3,"name":"sweet dough","grams":800.0,"made":20819,"ready":20820,`
  + `"use_by":20822,"is_date_inherited":false,"state":"fresh"},`
  + `{"number":4,"name":"sweet dough","grams":800.0,"made":20819,"ready":20820,`
  + `"use_by":20822,"is_date_inherited":true,"state":"fresh"},`
  + `{"number":5,"name":"puff pastry","grams":1000.0,"made":20819,"ready":20821,`
  + `"use_by":20878,"is_date_inherited":false,"state":{"frozen":{"wait":3,"life":2}}}`
  + `]},"earlier":[null]}`

// This was saved before the bench. #1 had rested when it was frozen, and #2 had a night to go.
const file_before_the_bench = `{"kitchen":{"night":20826,"last_number":2,"tubs":[`
  + `{"number":1,"name":"puff pastry","grams":1000.0,"made":20807,"ready":20809,"use_by":20868,`
  + `"own_date":20868,"is_traced":false,"state":{"frozen":{"wait":1,"life":1}},"stet_version":2},`
  + `{"number":2,"name":"puff pastry","grams":1000.0,"made":20807,"ready":20809,"use_by":20867,`
  + `"own_date":20867,"is_traced":false,"state":{"frozen":{"wait":2,"life":1}},"stet_version":2}`
  + `]},"earlier":[null]}`

test "a damaged file is reported, and not overwritten" with scenarios {
  with_kitchen(() => {
    write_file("kitchen.json", "[")
    expect run_command("night friday").stderr.starts_with("pastry: kitchen.json can't be read")
    expect read_file("kitchen.json") == "["
  })
}

test "a file with impossible values is reported" with scenarios {
  (sound, broken) = each(
    (`"made":20825`, `"made":7483647`),
    (`"use_by":20845,"own_date":20845`, `"use_by":9225807,"own_date":9225807`),
    (`"own_date":20845`, `"own_date":9225807,"inherited":20845`),
    (`"own_date":20845`, `"own_date":20845,"inherited":9225807`),
    (`"night":20825`, `"night":-9999999`),
    (`"last_number":1`, `"last_number":0`),
    (`"fresh"`, `{"frozen":{"wait":-1,"life":0}}`),
    (`"fresh"`, `{"frozen":{"wait":1,"life":-2}}`),
    (`"fresh"`, `{"frozen":{"wait":1,"life":0,"rest":-1}}`),
    (`"fresh"`, `{"frozen":{"wait":1,"life":0,"rest":2}}`),
  )
  with_kitchen(() => {
    saved = read_file("kitchen.json") else panic("Thursday was entered")
    write_file("kitchen.json", saved.replace(sound, broken))
    expect run_command("tubs")
      == refused("kitchen.json can't be read: it has an impossible date or tub number")
  })
}

test "a file whose label isn't the earlier of a tub's dates is reported" with scenarios {
  with_kitchen(() => {
    saved = read_file("kitchen.json") else panic("Thursday was entered")
    write_file("kitchen.json", saved.replace(`"use_by":20845`, `"use_by":20846`))
    expect run_command("tubs").stderr.starts_with("pastry: kitchen.json can't be read")
  })
}

test "tubs saved with one date keep their labels, and those that inherit never outlast them"
    with scenarios {
  with_freezer(() => {
    write_file("kitchen.json", one_date_file)
    before = run_command("tubs").stdout
    expect plain_lines(before)[1..] == [
      "#2 praline mousse 400 g made Fri 1 Jan use by Sun 3 Jan ready",
      "#5 puff pastry 1,000 g made Fri 1 Jan use by Mon 1 Mar frozen",
      "#3 sweet dough 800 g made Fri 1 Jan use by Mon 4 Jan ready",
      "#4 sweet dough 800 g made Fri 1 Jan use by Mon 4 Jan ready",
    ]

    _ = output_of("night 2027-01-02\nfroze #2\nfroze #3\nfroze #4\nthawed #5")
    expect plain_lines(run_command("tubs").stdout)[1..] == [
      "#2 praline mousse 400 g made Fri 1 Jan use by Sun 3 Jan DISCARD",
      "#5 puff pastry 1,000 g made Fri 1 Jan use by Thu 7 Jan ready Tue 5 Jan",
      "#4 sweet dough 800 g made Fri 1 Jan use by Mon 4 Jan frozen",
      "#3 sweet dough 800 g made Fri 1 Jan use by Sun 31 Jan frozen",
    ]

    expect run_command("undo").exit_code == 0
    expect run_command("tubs").stdout == before
  })
}

test "tubs that were frozen in an older file can go on the bench" with scenarios {
  with_freezer(() => {
    write_file("kitchen.json", file_before_the_bench)
    entry = "night 2027-01-09\nthawed #1, on the bench\nthawed #2, on the bench\n"
    expect run_command("night", input: "{entry}served 1 millefeuille, from #2")
      == refused("line 4: #2 is frozen, resting or expired")
    expect plain_lines(output_of("{entry}served 4 millefeuille"))[2..4] == [
      "#1 puff pastry 720 g made Sun 20 Dec use by Mon 11 Jan thawed",
      "#2 puff pastry 1,000 g made Sun 20 Dec use by Tue 12 Jan thawed",
    ]

    write_file("kitchen.json", one_date_file)
    expect plain_lines(output_of("night 2027-01-02\nthawed #5, on the bench"))[2]
      == "#5 puff pastry 1,000 g made Fri 1 Jan use by Thu 7 Jan ready Mon 4 Jan"
  })
}
