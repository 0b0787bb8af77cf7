{"type":"apply","id":"amal","names":["Royal Falcon","Al Noor Trading"]}
{"type":"apply","id":"badr","names":["Nour Trading LLC","Oasis Trading"]}
