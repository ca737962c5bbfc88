{
  "name": "magnified",
  "programs": [
    {
      "name": "orca",
      "command": ["orca"],
      "claims_speech": true,
      "say": ["notify-send", "{phrase}"]
    }
  ],
  "settings": {
    "/org/gnome/desktop/interface/toolkit-accessibility": "true",
    "/org/gnome/desktop/a11y/applications/screen-magnifier-enabled": "true"
  }
}
