#!/usr/bin/env python3
"""Types into the built program, as a planner would."""
from pathlib import Path

from terminal import Program

Path("parts.csv").write_text("part,stock,batch,lead_days\nBike,0,1,0\nSpoke,100,500,14\n")
Path("assemblies.csv").write_text("assembly,part,quantity\nBike,Spoke,72\n")

program = Program(".")
program.press("", "Spoke")
program.press("10\r", "1000!")
program.quit()

program = Program(".")
program.press("", "1000!")
program.quit()
