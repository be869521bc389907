{
  "users": ["ann", "bob", "cy"],
  "groups": [
    {"name": "Audit", "users": ["ann", "cy"]},
    {"name": "Budget", "users": ["ann"]},
    {"name": "Year End", "users": ["ann"], "subgroups": ["Contractors"]},
    {"name": "Contractors", "subgroups": ["Budget", "Year End"]},
    {"name": "Finance", "users": ["bob"], "subgroups": ["Audit", "Contractors"]},
    {"name": "Staff", "users": ["ann", "bob", "cy"]}
  ],
  "resources": [
    {"name": "payroll", "granted_to": ["Finance"]},
    {"name": "ledger", "granted_to": ["Finance"]},
    {"name": "timesheets", "granted_to": ["Contractors"]},
    {"name": "wiki", "granted_to": ["Finance", "Staff"]}
  ]
}
