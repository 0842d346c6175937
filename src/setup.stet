// What a description of the setup menus holds. It's the same for every model.

pub type SettingId = index of Setup.settings

pub data Setup { settings: List<Setting> }

pub data Setting { name: Text }
