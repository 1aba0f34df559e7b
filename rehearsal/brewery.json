{
  "staff": [1000],
  "deadlines": { "answer_ms": 2000, "start_ms": 10000, "stop_ms": 3000 },
  "daemons": [
    {
      "name": "chiller",
      "command": ["switchover", "pretend", "chiller.conf"],
      "files": ["chiller.conf"]
    },
    {
      "name": "fermenter",
      "command": ["switchover", "pretend", "fermenter.conf"],
      "files": ["fermenter.conf"],
      "depends_on": ["chiller"]
    },
    {
      "name": "logger",
      "command": ["./logger.sh"],
      "files": ["logger.conf"]
    }
  ]
}
