# Text message receipt matcher
A TCP server that matches carriers' delivery receipts to a railway's booking confirmations.
