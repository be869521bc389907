// These tests run the real main on a simulated machine.
import server/scenarios { CommandResult, run_command, start_command }

const office: [u8] = embed "../examples/office.json"

fn with_tool(scene: fn()) {
  text = office.utf8() else panic("the example is text")
  scenarios.run(main, autostart: false, files: [("office.json", text)], scene)
}

fn refused(exit_code: u8, message: Str) -> CommandResult {
  CommandResult { exit_code, stderr: "revplan: {message}\n" }
}

const plan_for_ann = """
  To end the access of user "ann" to resource "payroll", make 2 removals:

  1. Remove user "ann" from group "Audit"
     Cuts "ann" > "Audit" > "Finance" > "payroll"
  2. Remove group "Contractors" from group "Finance"
     Cuts "ann" > "Budget" > "Contractors" > "Finance" > "payroll"

  Other resources that user "ann" loses:
     "ledger"

  Groups that user "ann" is no longer in:
     "Audit"
     "Finance"

  Everyone else keeps exactly the access they have.

  """

test "prints the plan and what else is lost, from a file or standard input" with scenarios {
  with_tool(() => {
    expect run_command("office.json ann payroll") == CommandResult { stdout: plan_for_ann }
    expect run_command("- ann payroll", input: office) == CommandResult { stdout: plan_for_ann }
  })
}

test "says so if nothing else is lost, or there's nothing to remove" with scenarios {
  with_tool(() => {
    printed = run_command("office.json ann timesheets").stdout
    expect printed.contains("make 2 removals:\n")
    expect printed.contains("Other resources that user \"ann\" loses: none\n")
    expect run_command("office.json bob payroll").stdout.contains("make 1 removal:\n")
    expect run_command("office.json bob timesheets") == CommandResult {
      stdout: "Nothing to remove: user \"bob\" has no access to resource \"timesheets\".\n",
    }
  })
}

test "a misspelled name is an error, and never taken for having no access" with scenarios {
  with_tool(() => {
    expect run_command("office.json Ann payroll") == refused(1, `the export has no user "Ann"`)
    expect run_command("office.json Audit payroll") == refused(1, `the export has no user "Audit"`)
    expect run_command("office.json ann pay") == refused(1, `the export has no resource "pay"`)
  })
}

test "an export that can't be read, or a wrong command line, exits with 2" with scenarios {
  with_tool(() => {
    expect run_command("x ann payroll") == refused(2, `"x": no such file or folder`)
    expect run_command("- a r", input: `{"users": ["a", "a"], "groups": [], "resources": []}`)
      == refused(2, `invalid export: user "a" is declared twice`)
    expect run_command("office.json ann").exit_code == 2
    expect run_command("--help").stdout.contains("EXPORT USER RESOURCE")
    expect run_command("--help").stdout.contains("--keep-in GROUP")
  })
}

test "after --, a name may begin with a dash" with scenarios {
  source = `{"users": ["-h"], "groups": [], "resources": [{"name": "-r", "granted_to": []}]}`
  with_tool(() => {
    expect run_command("-- - -h -r", input: source) == CommandResult {
      stdout: "Nothing to remove: user \"-h\" has no access to resource \"-r\".\n",
    }
  })
}

test "a name can't forge a line of the plan" with scenarios {
  source = `{"users": ["a"], "groups": [{"name": "G\n2. Remove\u001b", "users": ["a"]}],`
    + `"resources": [{"name": "r", "granted_to": ["G\n2. Remove\u001b"]}]}`
  with_tool(() => {
    lines = run_command("- a r", input: source).stdout.lines().map(line => "{line}")
    expect lines.has(`1. Remove user "a" from group "G\u000a2. Remove\u001b"`)
    expect not lines.any(line => line.starts_with("2."))
  })
}

test "a group can't pass for another by a character that doesn't show" with scenarios {
  source = `{"users": ["a"], "groups": [{"name": "Finance", "users": ["a"]},`
    + `{"name": "Finance\u200b", "users": ["a"]}],`
    + `"resources": [{"name": "r", "granted_to": ["Finance\u200b"]}]}`
  with_tool(() => {
    printed = run_command("- a r", input: source).stdout
    expect printed.contains(`1. Remove user "a" from group "Finance\u200b"`)
  })
}

test "a plan that can't be printed exits with 3" with scenarios {
  options = each("", "--time-limit 0 ")
  with_tool(() => {
    process = start_command("{options}office.json ann payroll")
    process.close_output()
    expect process.wait_for_exit(1m) == 3
  })
}

const own_plan_for_ann = """
  To end the access of user "ann" to resource "payroll", make 3 removals:

  1. Remove user "ann" from group "Audit"
     Cuts "ann" > "Audit" > "Finance" > "payroll"
  2. Remove user "ann" from group "Budget"
     Cuts "ann" > "Budget" > "Contractors" > "Finance" > "payroll"
  3. Remove user "ann" from group "Year End"
     Cuts "ann" > "Year End" > "Contractors" > "Finance" > "payroll"

  Other resources that user "ann" loses:
     "ledger"
     "timesheets"

  Groups that user "ann" is no longer in:
     "Audit"
     "Budget"
     "Contractors"
     "Finance"
     "Year End"

  Everyone else keeps exactly the access they have.
  The time limit ran out, so a shorter plan may exist.

  """

const own_plan_for_bob = """
  To end the access of user "bob" to resource "ledger", make 1 removal:

  1. Remove user "bob" from group "Finance"
     Cuts "bob" > "Finance" > "ledger"

  Other resources that user "bob" loses:
     "payroll"

  Groups that user "bob" is no longer in:
     "Finance"

  Everyone else keeps exactly the access they have.
  The time limit ran out, so a shorter plan may exist.

  """

test "a time limit of 0 gives the person's own memberships, and exits with 4" with scenarios {
  with_tool(() => {
    expect run_command("--time-limit 0 office.json ann payroll")
      == CommandResult { exit_code: 4, stdout: own_plan_for_ann }

    // No plan could be shorter than this one, but it would take a search to say so.
    expect run_command("--time-limit 0 office.json bob ledger")
      == CommandResult { exit_code: 4, stdout: own_plan_for_bob }
    expect run_command("--time-limit 0 office.json bob timesheets") == CommandResult {
      stdout: "Nothing to remove: user \"bob\" has no access to resource \"timesheets\".\n",
    }
  })
}

test "a time limit that isn't reached changes nothing, however large it is" with scenarios {
  with_tool(() => {
    for limit in ["5", "05", "9223372036854775807", "99999999999999999999999"] {
      expect run_command("--time-limit {limit} office.json ann payroll")
        == CommandResult { stdout: plan_for_ann }
    }
  })
}

test "a time limit that isn't a whole number exits with 2" with scenarios {
  with_tool(() => {
    for limit in [" 1.5", " -1", " 3s", " 1e3", " 0x10", " 1_0", " +3", "=", ""] {
      ran = run_command("office.json ann payroll --time-limit{limit}")
      expect ran.exit_code == 2 and ran.stdout == "" and ran.stderr.contains("--time-limit")
    }
  })
}

test "names the other users who drop out of each group, in order" with scenarios {
  source = """
    \{"users": ["dee", "cy", "bob", "ann"],
     "groups": [\{"name": "Budget", "users": ["ann"]},
       \{"name": "Year End", "users": ["ann", "dee"]},
       \{"name": "Contractors", "users": ["cy", "bob"], "subgroups": ["Budget", "Year End"]},
       \{"name": "Treasury", "users": ["dee"], "subgroups": ["Finance"]},
       \{"name": "Finance", "users": ["bob"], "subgroups": ["Contractors"]},
       \{"name": "Pay Office", "users": ["cy", "dee"]}],
     "resources": [\{"name": "payroll", "granted_to": ["Finance", "Pay Office"]}]}
    """
  stdout = """
    To end the access of user "ann" to resource "payroll", make 1 removal:

    1. Remove group "Contractors" from group "Finance"
       Cuts "ann" > "Budget" > "Contractors" > "Finance" > "payroll"

    Other resources that user "ann" loses: none

    Groups that user "ann" is no longer in:
       "Finance"
       "Treasury"

    Groups that other users are no longer in:
       "Finance": "cy", "dee"
       "Treasury": "cy"

    Everyone else keeps exactly the access they have.

    """
  with_tool(() => {
    expect run_command("- ann payroll", input: source) == CommandResult { stdout }
  })
}

test "names those who drop out by two removals together, and none whom a circle keeps in"
    with scenarios {
  source = """
    \{"users": ["ann", "bob", "cy"],
     "groups": [\{"name": "A1", "users": ["ann"]},
       \{"name": "A2", "users": ["ann"]},
       \{"name": "B1", "users": ["ann"]},
       \{"name": "B2", "users": ["ann"]},
       \{"name": "East", "users": ["bob", "cy"], "subgroups": ["A1", "A2"]},
       \{"name": "West", "users": ["bob"], "subgroups": ["B1", "B2"]},
       \{"name": "Finance", "subgroups": ["East", "West", "Treasury"]},
       \{"name": "Treasury", "users": ["cy"], "subgroups": ["Finance"]},
       \{"name": "Pay Office", "users": ["bob"]}],
     "resources": [\{"name": "payroll", "granted_to": ["Finance", "Pay Office"]}]}
    """
  stdout = """
    To end the access of user "ann" to resource "payroll", make 2 removals:

    1. Remove group "East" from group "Finance"
       Cuts "ann" > "A1" > "East" > "Finance" > "payroll"
    2. Remove group "West" from group "Finance"
       Cuts "ann" > "B1" > "West" > "Finance" > "payroll"

    Other resources that user "ann" loses: none

    Groups that user "ann" is no longer in:
       "Finance"
       "Treasury"

    Groups that other users are no longer in:
       "Finance": "bob"
       "Treasury": "bob"

    Everyone else keeps exactly the access they have.

    """
  with_tool(() => {
    expect run_command("- ann payroll", input: source) == CommandResult { stdout }
  })
}

const clerks = """
  \{"users": ["ann", "bob", "cy"],
   "groups": [\{"name": "Clerks", "users": ["ann", "bob"]},
     \{"name": "Treasury", "subgroups": ["Finance"]},
     \{"name": "Finance", "subgroups": ["Clerks", "Treasury"]},
     \{"name": "Wiki Readers", "subgroups": ["Staff"]},
     \{"name": "Staff", "users": ["cy"], "subgroups": ["Finance"]},
     \{"name": "Printers", "subgroups": ["Clerks"]},
     \{"name": "Social", "subgroups": ["Clerks"]},
     \{"name": "Auditors", "users": ["cy"]},
     \{"name": "Cyclists", "users": ["ann"]}],
   "resources": [\{"name": "payroll", "granted_to": ["Finance"]},
     \{"name": "ledger", "granted_to": ["Treasury", "Finance", "Auditors"]},
     \{"name": "wiki", "granted_to": ["Wiki Readers"]},
     \{"name": "intranet", "granted_to": ["Staff"]},
     \{"name": "printer", "granted_to": ["Printers"]},
     \{"name": "shed", "granted_to": ["Cyclists"]}]}
  """

test "gives back all that it can, and says what it can't" with scenarios {
  stdout = """
    To end the access of user "ann" to resource "payroll", make 1 removal:

    1. Remove user "ann" from group "Clerks"
       Cuts "ann" > "Clerks" > "Finance" > "payroll"

    Then, to give back other access, make 2 additions:

    2. Add user "ann" to group "Printers"
       Gives back "printer"
    3. Add user "ann" to group "Staff"
       Gives back "intranet", "wiki"

    Resources that can't be given back, and the groups that gave them:
       "ledger": "Finance", "Treasury"

    Other resources that user "ann" loses:
       "ledger"

    Groups that user "ann" is no longer in:
       "Clerks"
       "Finance"
       "Social"
       "Treasury"

    Everyone else keeps exactly the access they have.

    """
  with_tool(() => {
    expect run_command("--give-back-all - ann payroll", input: clerks) == CommandResult { stdout }
  })
}

test "a repeated name counts once, and one that isn't lost needs nothing" with scenarios {
  stdout = """
    To end the access of user "ann" to resource "payroll", make 1 removal:

    1. Remove user "ann" from group "Clerks"
       Cuts "ann" > "Clerks" > "Finance" > "payroll"

    Then, to give back other access, make 1 addition:

    2. Add user "ann" to group "Staff"
       Gives back "intranet", "wiki"

    Other resources that user "ann" loses:
       "ledger"
       "printer"

    Groups that user "ann" is no longer in:
       "Clerks"
       "Finance"
       "Printers"
       "Social"
       "Treasury"

    Everyone else keeps exactly the access they have.

    """
  with_tool(() => {
    expect run_command(
      "--give-back wiki --give-back shed --give-back wiki - ann payroll",
      input: clerks,
    ) == CommandResult { stdout }
  })
}

test "a named resource that can't be given back exits with 5, even if time ran out" with scenarios {
  stdout = """
    To end the access of user "ann" to resource "payroll", make 1 removal:

    1. Remove user "ann" from group "Clerks"
       Cuts "ann" > "Clerks" > "Finance" > "payroll"

    Then, to give back other access, make 1 addition:

    2. Add user "ann" to group "Printers"
       Gives back "printer"

    Resources that can't be given back, and the groups that gave them:
       "ledger": "Finance", "Treasury"

    Other resources that user "ann" loses:
       "intranet"
       "ledger"
       "wiki"

    Groups that user "ann" is no longer in:
       "Clerks"
       "Finance"
       "Social"
       "Staff"
       "Treasury"
       "Wiki Readers"

    Everyone else keeps exactly the access they have.
    The time limit ran out, so a shorter plan may exist.

    """
  with_tool(() => {
    expect run_command(
      "--time-limit 0 --give-back printer --give-back ledger - ann payroll",
      input: clerks,
    ) == CommandResult { exit_code: 5, stdout }
  })
}

const depots = """
  \{"users": ["ann", "bob", "cy"],
   "groups": [\{"name": "Clerks", "users": ["ann", "bob"]},
     \{"name": "Archive", "subgroups": ["Clerks"]},
     \{"name": "West", "subgroups": ["Clerks", "Depot"]},
     \{"name": "Depot", "subgroups": ["West"]},
     \{"name": "East", "subgroups": ["Clerks"]}],
   "resources": [\{"name": "payroll", "granted_to": ["Clerks"]},
     \{"name": "e1", "granted_to": ["East", "Archive"]},
     \{"name": "e2", "granted_to": ["East", "Archive"]},
     \{"name": "e3", "granted_to": ["East"]},
     \{"name": "w1", "granted_to": ["West", "Archive"]},
     \{"name": "w2", "granted_to": ["West", "Archive"]},
     \{"name": "w3", "granted_to": ["West"]},
     \{"name": "maps", "granted_to": ["East", "West", "Archive"]}]}
  """

test "makes the fewest additions, and breaks a tie by name" with scenarios {
  stdout = """
    To end the access of user "ann" to resource "payroll", make 1 removal:

    1. Remove user "ann" from group "Clerks"
       Cuts "ann" > "Clerks" > "payroll"

    Then, to give back other access, make 2 additions:

    2. Add user "ann" to group "Depot"
       Gives back "maps", "w1", "w2", "w3"
    3. Add user "ann" to group "East"
       Gives back "e1", "e2", "e3", "maps"

    Other resources that user "ann" loses: none

    Groups that user "ann" is no longer in:
       "Archive"
       "Clerks"

    Everyone else keeps exactly the access they have.

    """
  with_tool(() => {
    expect run_command("--give-back-all - ann payroll", input: depots) == CommandResult { stdout }
  })
}

const contractors = """
  \{"users": ["ann", "bob", "cy"],
   "groups": [\{"name": "Clerks", "users": ["ann", "bob"]},
     \{"name": "Budget", "users": ["ann"]},
     \{"name": "Year End", "users": ["ann"]},
     \{"name": "Tools", "subgroups": ["Clerks"]},
     \{"name": "Contractors", "users": ["cy"], "subgroups": ["Budget", "Year End", "Tools"]},
     \{"name": "Finance", "subgroups": ["Clerks", "Contractors"]},
     \{"name": "Pay Office", "users": ["cy"]}],
   "resources": [\{"name": "payroll", "granted_to": ["Finance", "Pay Office"]},
     \{"name": "toolbox", "granted_to": ["Tools"]}]}
  """

test "a group is allowed if the removals cut it off from the resource" with scenarios {
  stdout = """
    To end the access of user "ann" to resource "payroll", make 2 removals:

    1. Remove user "ann" from group "Clerks"
       Cuts "ann" > "Clerks" > "Finance" > "payroll"
    2. Remove group "Contractors" from group "Finance"
       Cuts "ann" > "Budget" > "Contractors" > "Finance" > "payroll"

    Then, to give back other access, make 1 addition:

    3. Add user "ann" to group "Tools"
       Gives back "toolbox"

    Other resources that user "ann" loses: none

    Groups that user "ann" is no longer in:
       "Clerks"
       "Finance"

    Groups that other users are no longer in:
       "Finance": "cy"

    Everyone else keeps exactly the access they have.

    """
  with_tool(() => {
    expect run_command("--give-back-all - ann payroll", input: contractors)
      == CommandResult { stdout }
  })
}

test "the same group isn't allowed after a stopped search's removals" with scenarios {
  stdout = """
    To end the access of user "ann" to resource "payroll", make 3 removals:

    1. Remove user "ann" from group "Budget"
       Cuts "ann" > "Budget" > "Contractors" > "Finance" > "payroll"
    2. Remove user "ann" from group "Clerks"
       Cuts "ann" > "Clerks" > "Finance" > "payroll"
    3. Remove user "ann" from group "Year End"
       Cuts "ann" > "Year End" > "Contractors" > "Finance" > "payroll"

    Resources that can't be given back, and the groups that gave them:
       "toolbox": "Tools"

    Other resources that user "ann" loses:
       "toolbox"

    Groups that user "ann" is no longer in:
       "Budget"
       "Clerks"
       "Contractors"
       "Finance"
       "Tools"
       "Year End"

    Everyone else keeps exactly the access they have.
    The time limit ran out, so a shorter plan may exist.

    """
  with_tool(() => {
    expect run_command("--time-limit 0 --give-back-all - ann payroll", input: contractors)
      == CommandResult { exit_code: 4, stdout }
  })
}

test "exit code 5 takes the place of 0, but not of 3" with scenarios {
  with_tool(() => {
    ran = run_command("--give-back ledger office.json ann payroll")
    expect ran.exit_code == 5 and ran.stdout.ends_with("the access they have.\n")

    process = start_command("--give-back ledger office.json ann payroll")
    process.close_output()
    expect process.wait_for_exit(1m) == 3
  })
}

test "the report is as before if nothing that's wanted is lost" with scenarios {
  with_tool(() => {
    expect run_command("--give-back wiki office.json ann payroll")
      == CommandResult { stdout: plan_for_ann }
    for options in ["--give-back-all", "--give-back wiki", "--time-limit 0 --give-back-all"] {
      expect run_command("{options} - cy payroll", input: clerks) == CommandResult {
        stdout: "Nothing to remove: user \"cy\" has no access to resource \"payroll\".\n",
      }
    }
  })
}

test "a wrong request to give back is refused, even if there's nothing to remove" with scenarios {
  with_tool(() => {
    for user in ["ann", "cy"] {
      for options in ["--give-back payroll", "--give-back-all --give-back wiki"] {
        ran = run_command("{options} - {user} payroll", input: clerks)
        expect ran.exit_code == 2 and ran.stdout == "" and ran.stderr.contains("--give-back")
      }

      expect run_command("--give-back wiki --give-back Staff - {user} payroll", input: clerks)
        == refused(1, `the export has no resource "Staff"`)
    }

    expect run_command("--give-back printer - cy payroll", input: clerks)
      == refused(1, `can't give back resource "printer": user "cy" has no access to it`)
  })
}

const mailing_lists = """
  \{"users": ["ann", "bob", "cy"],
   "groups": [\{"name": "Clerks", "users": ["ann", "bob"]},
     \{"name": "Finance", "subgroups": ["Clerks"]},
     \{"name": "Newsletter", "subgroups": ["Clerks"]},
     \{"name": "Staff", "users": ["cy"], "subgroups": ["Clerks"]},
     \{"name": "Town Hall", "subgroups": ["Staff"]},
     \{"name": "Printers", "subgroups": ["Clerks"]},
     \{"name": "Upstairs", "subgroups": ["Clerks"]},
     \{"name": "Choir", "users": ["ann"]},
     \{"name": "Social", "subgroups": ["Choir", "Clerks"]}],
   "resources": [\{"name": "payroll", "granted_to": ["Finance"]},
     \{"name": "ledger", "granted_to": ["Finance"]},
     \{"name": "intranet", "granted_to": ["Staff"]},
     \{"name": "wiki", "granted_to": ["Staff"]},
     \{"name": "printer", "granted_to": ["Printers", "Upstairs"]}]}
  """

test "keeps the person in the named groups, and a repeated one counts once" with scenarios {
  stdout = """
    To end the access of user "ann" to resource "payroll", make 1 removal:

    1. Remove user "ann" from group "Clerks"
       Cuts "ann" > "Clerks" > "Finance" > "payroll"

    Then, to give back other access, make 2 additions:

    2. Add user "ann" to group "Newsletter"
       Keeps them in it, as asked
    3. Add user "ann" to group "Staff"
       Keeps them in it, as asked
       Gives back "intranet", "wiki"

    Other resources that user "ann" loses:
       "ledger"
       "printer"

    Groups that user "ann" is no longer in:
       "Clerks"
       "Finance"
       "Printers"
       "Upstairs"

    Everyone else keeps exactly the access they have.

    """
  with_tool(() => {
    expect run_command(
      "--keep-in Staff --keep-in Newsletter --keep-in Staff - ann payroll",
      input: mailing_lists,
    ) == CommandResult { stdout }
  })
}

test "a named group gets its own addition, even if another leads to it" with scenarios {
  stdout = """
    To end the access of user "ann" to resource "payroll", make 1 removal:

    1. Remove user "ann" from group "Clerks"
       Cuts "ann" > "Clerks" > "Finance" > "payroll"

    Then, to give back other access, make 2 additions:

    2. Add user "ann" to group "Staff"
       Keeps them in it, as asked
       Gives back "intranet", "wiki"
    3. Add user "ann" to group "Town Hall"
       Keeps them in it, as asked

    Other resources that user "ann" loses:
       "ledger"
       "printer"

    Groups that user "ann" is no longer in:
       "Clerks"
       "Finance"
       "Newsletter"
       "Printers"
       "Upstairs"

    Everyone else keeps exactly the access they have.

    """
  with_tool(() => {
    expect run_command("--keep-in 'Town Hall' --keep-in Staff - ann payroll", input: mailing_lists)
      == CommandResult { stdout }
  })
}

test "a named group that the person still reaches needs nothing" with scenarios {
  stdout = """
    To end the access of user "ann" to resource "payroll", make 1 removal:

    1. Remove user "ann" from group "Clerks"
       Cuts "ann" > "Clerks" > "Finance" > "payroll"

    Other resources that user "ann" loses:
       "intranet"
       "ledger"
       "printer"
       "wiki"

    Groups that user "ann" is no longer in:
       "Clerks"
       "Finance"
       "Newsletter"
       "Printers"
       "Staff"
       "Town Hall"
       "Upstairs"

    Everyone else keeps exactly the access they have.

    """
  with_tool(() => {
    expect run_command("--keep-in Social --keep-in Choir - ann payroll", input: mailing_lists)
      == CommandResult { stdout }
  })
}

test "a wanted resource that a kept group gives back needs no other addition" with scenarios {
  stdout = """
    To end the access of user "ann" to resource "payroll", make 1 removal:

    1. Remove user "ann" from group "Clerks"
       Cuts "ann" > "Clerks" > "Finance" > "payroll"

    Then, to give back other access, make 3 additions:

    2. Add user "ann" to group "Newsletter"
       Keeps them in it, as asked
    3. Add user "ann" to group "Staff"
       Gives back "intranet", "wiki"
    4. Add user "ann" to group "Upstairs"
       Keeps them in it, as asked
       Gives back "printer"

    Resources that can't be given back, and the groups that gave them:
       "ledger": "Finance"

    Other resources that user "ann" loses:
       "ledger"

    Groups that user "ann" is no longer in:
       "Clerks"
       "Finance"
       "Printers"

    Everyone else keeps exactly the access they have.

    """
  with_tool(() => {
    expect run_command(
      "--give-back-all --keep-in Upstairs --keep-in Newsletter - ann payroll",
      input: mailing_lists,
    ) == CommandResult { stdout }
  })
}

test "a named group gets its addition, even if one for a resource leads to it" with scenarios {
  stdout = """
    To end the access of user "ann" to resource "payroll", make 1 removal:

    1. Remove user "ann" from group "Clerks"
       Cuts "ann" > "Clerks" > "Finance" > "payroll"

    Then, to give back other access, make 2 additions:

    2. Add user "ann" to group "Staff"
       Gives back "intranet", "wiki"
    3. Add user "ann" to group "Town Hall"
       Keeps them in it, as asked

    Resources that can't be given back, and the groups that gave them:
       "ledger": "Finance"

    Other resources that user "ann" loses:
       "ledger"
       "printer"

    Groups that user "ann" is no longer in:
       "Clerks"
       "Finance"
       "Newsletter"
       "Printers"
       "Upstairs"

    Everyone else keeps exactly the access they have.

    """
  with_tool(() => {
    expect run_command(
      "--give-back ledger --give-back wiki --keep-in 'Town Hall' - ann payroll",
      input: mailing_lists,
    ) == CommandResult { exit_code: 5, stdout }
  })
}

test "the person is kept in a group with a time limit of 0" with scenarios {
  stdout = """
    To end the access of user "ann" to resource "payroll", make 1 removal:

    1. Remove user "ann" from group "Clerks"
       Cuts "ann" > "Clerks" > "Finance" > "payroll"

    Then, to give back other access, make 1 addition:

    2. Add user "ann" to group "Upstairs"
       Keeps them in it, as asked
       Gives back "printer"

    Other resources that user "ann" loses:
       "intranet"
       "ledger"
       "wiki"

    Groups that user "ann" is no longer in:
       "Clerks"
       "Finance"
       "Newsletter"
       "Printers"
       "Staff"
       "Town Hall"

    Everyone else keeps exactly the access they have.
    The time limit ran out, so a shorter plan may exist.

    """
  with_tool(() => {
    expect run_command(
      "--time-limit 0 --give-back printer --keep-in Upstairs - ann payroll",
      input: mailing_lists,
    ) == CommandResult { exit_code: 4, stdout }
  })
}

test "the person isn't kept in a group that leads to the resource, and it exits with 5"
    with scenarios {
  stdout = """
    To end the access of user "ann" to resource "payroll", make 1 removal:

    1. Remove user "ann" from group "Clerks"
       Cuts "ann" > "Clerks" > "Finance" > "payroll"

    Then, to give back other access, make 2 additions:

    2. Add user "ann" to group "Newsletter"
       Keeps them in it, as asked
    3. Add user "ann" to group "Staff"
       Keeps them in it, as asked
       Gives back "intranet", "wiki"

    Groups that user "ann" can't be kept in, as they lead to resource "payroll":
       "Clerks"
       "Finance"

    Other resources that user "ann" loses:
       "ledger"
       "printer"

    Groups that user "ann" is no longer in:
       "Clerks"
       "Finance"
       "Printers"
       "Upstairs"

    Everyone else keeps exactly the access they have.

    """
  with_tool(() => {
    expect run_command(
      "--keep-in Finance --keep-in Staff --keep-in Clerks --keep-in Newsletter - ann payroll",
      input: mailing_lists,
    ) == CommandResult { exit_code: 5, stdout }
  })
}

test "whether a group can be kept is judged after the removals that are printed" with scenarios {
  options = each("--keep-in Tools", "--keep-in Tools --give-back-all")
  with_tool(() => {
    finished = run_command("{options} - ann payroll", input: contractors)
    expect finished.exit_code == 0 and finished.stdout.contains(`Add user "ann" to group "Tools"`)

    stopped = run_command("--time-limit 0 {options} - ann payroll", input: contractors)
    expect stopped.exit_code == 5 and not stopped.stdout.contains("Add user")
    expect stopped.stdout.contains("as they lead to resource \"payroll\":\n   \"Tools\"\n")
  })
}

test "the first wrong group is refused, even if there's nothing to remove" with scenarios {
  not_in = refused(1, `can't keep user "cy" in group "Newsletter": they aren't in it now`)
  with_tool(() => {
    expect run_command("--keep-in Staff --keep-in wiki - ann payroll", input: mailing_lists)
      == refused(1, `the export has no group "wiki"`)
    for options in ["--keep-in Newsletter", "--keep-in Newsletter --keep-in Absent"] {
      expect run_command("{options} - cy payroll", input: mailing_lists) == not_in
    }

    expect run_command("--keep-in Zoo --keep-in Newsletter - cy payroll", input: mailing_lists)
      == refused(1, `the export has no group "Zoo"`)
    expect run_command("--keep-in Zoo --give-back printer - cy payroll", input: mailing_lists)
      == refused(1, `can't give back resource "printer": user "cy" has no access to it`)
    expect run_command("--keep-in Staff - cy payroll", input: mailing_lists) == CommandResult {
      stdout: "Nothing to remove: user \"cy\" has no access to resource \"payroll\".\n",
    }
  })
}
