// These tests run the real main on a simulated machine.
import server/scenarios { CommandResult, run_command, start_command }

const office: [u8] = embed "../examples/office.json"

fn with_tool(scene: fn()) {
  text = office.utf8() else panic("the example is text")
  scenarios.run(main, autostart: false, files: [("office.json", text)], scene)
}

fn refused(exit_code: u8, message: Str) -> CommandResult {
  CommandResult { exit_code, stderr: "revplan: {message}\n" }
}

const plan_for_ann = """
  To end the access of user "ann" to resource "payroll", make 2 removals:

  1. Remove user "ann" from group "Audit"
     Cuts "ann" > "Audit" > "Finance" > "payroll"
  2. Remove group "Contractors" from group "Finance"
     Cuts "ann" > "Budget" > "Contractors" > "Finance" > "payroll"

  Other resources that user "ann" loses:
     "ledger"

  Groups that user "ann" is no longer in:
     "Audit"
     "Finance"

  Everyone else keeps exactly the access they have.

  """

test "prints the plan and what else is lost, from a file or standard input" with scenarios {
  with_tool(() => {
    expect run_command("office.json ann payroll") == CommandResult { stdout: plan_for_ann }
    expect run_command("- ann payroll", input: office) == CommandResult { stdout: plan_for_ann }
  })
}

test "says so if nothing else is lost, or there's nothing to remove" with scenarios {
  with_tool(() => {
    printed = run_command("office.json ann timesheets").stdout
    expect printed.contains("make 2 removals:\n")
    expect printed.contains("Other resources that user \"ann\" loses: none\n")
    expect run_command("office.json bob payroll").stdout.contains("make 1 removal:\n")
    expect run_command("office.json bob timesheets") == CommandResult {
      stdout: "Nothing to remove: user \"bob\" has no access to resource \"timesheets\".\n",
    }
  })
}

test "a misspelled name is an error, and never taken for having no access" with scenarios {
  with_tool(() => {
    expect run_command("office.json Ann payroll") == refused(1, `the export has no user "Ann"`)
    expect run_command("office.json Audit payroll") == refused(1, `the export has no user "Audit"`)
    expect run_command("office.json ann pay") == refused(1, `the export has no resource "pay"`)
  })
}

test "an export that can't be read, or a wrong command line, exits with 2" with scenarios {
  with_tool(() => {
    expect run_command("x ann payroll") == refused(2, `"x": no such file or folder`)
    expect run_command("- a r", input: `{"users": ["a", "a"], "groups": [], "resources": []}`)
      == refused(2, `invalid export: user "a" is declared twice`)
    expect run_command("office.json ann").exit_code == 2
    expect run_command("--help").stdout.contains("EXPORT USER RESOURCE")
  })
}

test "after --, a name may begin with a dash" with scenarios {
  source = `{"users": ["-h"], "groups": [], "resources": [{"name": "-r", "granted_to": []}]}`
  with_tool(() => {
    expect run_command("-- - -h -r", input: source) == CommandResult {
      stdout: "Nothing to remove: user \"-h\" has no access to resource \"-r\".\n",
    }
  })
}

test "a name can't forge a line of the plan" with scenarios {
  source = `{"users": ["a"], "groups": [{"name": "G\n2. Remove\u001b", "users": ["a"]}],`
    + `"resources": [{"name": "r", "granted_to": ["G\n2. Remove\u001b"]}]}`
  with_tool(() => {
    lines = run_command("- a r", input: source).stdout.lines().map(line => "{line}")
    expect lines.has(`1. Remove user "a" from group "G\u000a2. Remove\u001b"`)
    expect not lines.any(line => line.starts_with("2."))
  })
}

test "a group can't pass for another by a character that doesn't show" with scenarios {
  source = `{"users": ["a"], "groups": [{"name": "Finance", "users": ["a"]},`
    + `{"name": "Finance\u200b", "users": ["a"]}],`
    + `"resources": [{"name": "r", "granted_to": ["Finance\u200b"]}]}`
  with_tool(() => {
    printed = run_command("- a r", input: source).stdout
    expect printed.contains(`1. Remove user "a" from group "Finance\u200b"`)
  })
}

test "a plan that can't be printed exits with 3" with scenarios {
  options = each("", "--time-limit 0 ")
  with_tool(() => {
    process = start_command("{options}office.json ann payroll")
    process.close_output()
    expect process.wait_for_exit(1m) == 3
  })
}

const own_plan_for_ann = """
  To end the access of user "ann" to resource "payroll", make 3 removals:

  1. Remove user "ann" from group "Audit"
     Cuts "ann" > "Audit" > "Finance" > "payroll"
  2. Remove user "ann" from group "Budget"
     Cuts "ann" > "Budget" > "Contractors" > "Finance" > "payroll"
  3. Remove user "ann" from group "Year End"
     Cuts "ann" > "Year End" > "Contractors" > "Finance" > "payroll"

  Other resources that user "ann" loses:
     "ledger"
     "timesheets"

  Groups that user "ann" is no longer in:
     "Audit"
     "Budget"
     "Contractors"
     "Finance"
     "Year End"

  Everyone else keeps exactly the access they have.
  The time limit ran out, so a shorter plan may exist.

  """

const own_plan_for_bob = """
  To end the access of user "bob" to resource "ledger", make 1 removal:

  1. Remove user "bob" from group "Finance"
     Cuts "bob" > "Finance" > "ledger"

  Other resources that user "bob" loses:
     "payroll"

  Groups that user "bob" is no longer in:
     "Finance"

  Everyone else keeps exactly the access they have.
  The time limit ran out, so a shorter plan may exist.

  """

test "a time limit of 0 gives the person's own memberships, and exits with 4" with scenarios {
  with_tool(() => {
    expect run_command("--time-limit 0 office.json ann payroll")
      == CommandResult { exit_code: 4, stdout: own_plan_for_ann }

    // No plan could be shorter than this one, but it would take a search to say so.
    expect run_command("--time-limit 0 office.json bob ledger")
      == CommandResult { exit_code: 4, stdout: own_plan_for_bob }
    expect run_command("--time-limit 0 office.json bob timesheets") == CommandResult {
      stdout: "Nothing to remove: user \"bob\" has no access to resource \"timesheets\".\n",
    }
  })
}

test "a time limit that isn't reached changes nothing, however large it is" with scenarios {
  with_tool(() => {
    for limit in ["5", "05", "9223372036854775807", "99999999999999999999999"] {
      expect run_command("--time-limit {limit} office.json ann payroll")
        == CommandResult { stdout: plan_for_ann }
    }
  })
}

test "a time limit that isn't a whole number exits with 2" with scenarios {
  with_tool(() => {
    for limit in [" 1.5", " -1", " 3s", " 1e3", " 0x10", " 1_0", " +3", "=", ""] {
      ran = run_command("office.json ann payroll --time-limit{limit}")
      expect ran.exit_code == 2 and ran.stdout == "" and ran.stderr.contains("--time-limit")
    }
  })
}

test "names the other users who drop out of each group, in order" with scenarios {
  source = """
    \{"users": ["dee", "cy", "bob", "ann"],
     "groups": [\{"name": "Budget", "users": ["ann"]},
       \{"name": "Year End", "users": ["ann", "dee"]},
       \{"name": "Contractors", "users": ["cy", "bob"], "subgroups": ["Budget", "Year End"]},
       \{"name": "Treasury", "users": ["dee"], "subgroups": ["Finance"]},
       \{"name": "Finance", "users": ["bob"], "subgroups": ["Contractors"]},
       \{"name": "Pay Office", "users": ["cy", "dee"]}],
     "resources": [\{"name": "payroll", "granted_to": ["Finance", "Pay Office"]}]}
    """
  stdout = """
    To end the access of user "ann" to resource "payroll", make 1 removal:

    1. Remove group "Contractors" from group "Finance"
       Cuts "ann" > "Budget" > "Contractors" > "Finance" > "payroll"

    Other resources that user "ann" loses: none

    Groups that user "ann" is no longer in:
       "Finance"
       "Treasury"

    Groups that other users are no longer in:
       "Finance": "cy", "dee"
       "Treasury": "cy"

    Everyone else keeps exactly the access they have.

    """
  with_tool(() => {
    expect run_command("- ann payroll", input: source) == CommandResult { stdout }
  })
}

test "names those who drop out by two removals together, and none whom a circle keeps in"
    with scenarios {
  source = """
    \{"users": ["ann", "bob", "cy"],
     "groups": [\{"name": "A1", "users": ["ann"]},
       \{"name": "A2", "users": ["ann"]},
       \{"name": "B1", "users": ["ann"]},
       \{"name": "B2", "users": ["ann"]},
       \{"name": "East", "users": ["bob", "cy"], "subgroups": ["A1", "A2"]},
       \{"name": "West", "users": ["bob"], "subgroups": ["B1", "B2"]},
       \{"name": "Finance", "subgroups": ["East", "West", "Treasury"]},
       \{"name": "Treasury", "users": ["cy"], "subgroups": ["Finance"]},
       \{"name": "Pay Office", "users": ["bob"]}],
     "resources": [\{"name": "payroll", "granted_to": ["Finance", "Pay Office"]}]}
    """
  stdout = """
    To end the access of user "ann" to resource "payroll", make 2 removals:

    1. Remove group "East" from group "Finance"
       Cuts "ann" > "A1" > "East" > "Finance" > "payroll"
    2. Remove group "West" from group "Finance"
       Cuts "ann" > "B1" > "West" > "Finance" > "payroll"

    Other resources that user "ann" loses: none

    Groups that user "ann" is no longer in:
       "Finance"
       "Treasury"

    Groups that other users are no longer in:
       "Finance": "bob"
       "Treasury": "bob"

    Everyone else keeps exactly the access they have.

    """
  with_tool(() => {
    expect run_command("- ann payroll", input: source) == CommandResult { stdout }
  })
}
