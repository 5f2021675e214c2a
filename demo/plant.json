{
  "plant": "Water treatment plant (demo)",
  "every_minutes": 60,
  "timeout_seconds": 2,
  "prompt": "WTP> ",
  "marker": { "ask": "ECHO {token}", "reply": "{token}\r\n" },
  "readings": [
    { "name": "Clearwell", "unit": "%", "ask": "READ LT101", "reply": "LT101 = {value:1} %\r\n" },
    { "name": "Tower", "unit": "m", "ask": "READ LT201", "reply": "LT201 = {value:2} M\r\n" },
    { "name": "Free chlorine", "unit": "mg/L", "ask": "READ AT301", "reply": "AT301 = {value:2} MG/L\r\n" },
    { "name": "Total chlorine", "unit": "mg/L", "ask": "READ AT302", "reply": "AT302 = {value:2} MG/L\r\n" }
  ],
  "refusals": ["ERROR: {text}\r\n"],
  "alarms": [
    { "raised": "\r\n*** ALARM {id:digits} {text} ***\r\n", "cleared": "\r\n*** ALARM {id:digits} CLEARED ***\r\n" },
    { "name": "Fault", "raised": "!F{id:digits:2}", "cleared": "!R{id:digits:2}" }
  ],
  "chatter": ["PLANT CONSOLE V{number}\r\n"]
}
