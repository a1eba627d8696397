// The doors between each control panel's screens, and the words that take a customer through them.
import ./screens { Area, Panel, Screen }

// One instruction that leads to the screen `to`. A door in a menu can be taken from several.
pub data Door { from: List<Screen>, to: Screen, text: Text } where to != :signed_out

const in_account = Area.account.screens()
const in_panel = Area.panel.screens()
const in_wordpress = Area.wordpress.screens()

fn door(from: [Screen], to: Screen, text: Str) -> Door { Door { from, to, text } }

// The client area and WordPress are the same under every panel.
fn outer_doors(panel: Panel) -> List<Door> {
  [
    door([:signed_out], :account, "Sign in to your client area."),
    door([:account], :home, "Click “Open {panel.label}”. It opens in a new tab."),
    door(in_account, :account, "Click “Overview” in the top bar."),
    door(in_account, :nameservers, "Click “Domains” in the top bar, then “Nameservers”."),
    door(in_account, :cdn, "Click “CDN” in the top bar."),
    door(in_account, :services, "Click “Services” in the top bar."),
    door(in_panel, :account, "Close the {panel.label} tab to return to your client area."),
    door([:installs], :dashboard, "Click “Log in” beside your site to open WordPress."),
    door(in_wordpress, :dashboard, "Click “Dashboard” in the WordPress menu."),
    door(in_wordpress, :plugins, "Click “Plugins” in the WordPress menu."),
    door(in_wordpress, :permalinks, "In the WordPress menu, choose “Settings”, then “Permalinks”."),
    door(in_wordpress, :installs, "Close the WordPress tab to return to {panel.label}."),
  ]
}

// In cPanel, nearly every trip passes through the Tools page.
const cpanel_doors: List<Door> = outer_doors(:cpanel) + [
  door(in_panel, :home, "Click “Tools” in the sidebar."),
  door(in_panel, :installs, "Click “WordPress Management” in the sidebar."),
  door([:home], :files, "Under Files, open “File Manager”."),
  door([:home], :backups, "Under Files, open “Backup”."),
  door([:home], :databases, "Under Databases, open “Manage My Databases”."),
  door([:home], :php, "Under Software, open “Select PHP Version”."),
  door([:home], :cron, "Under Advanced, open “Cron Jobs”."),
  door([:home], :dns, "Under Domains, open “Zone Editor”."),
  door([:home], :ssl, "Under Security, open “SSL/TLS Status”."),
  door([:home], :mailboxes, "Under Email, open “Email Accounts”."),
  door([:home], :spam, "Under Email, open “Spam Filters”."),
  door([:mailboxes], :mailbox, "Click “Manage” beside your address."),
  door([:mailbox], :mailboxes, "Click “Go Back” to see your mailboxes."),
]

// Plesk has a few tools in its sidebar, and the rest on the domain's card.
const plesk_doors: List<Door> = outer_doors(:plesk) + [
  door(in_panel, :home, "Click “Websites & Domains” in the sidebar."),
  door(in_panel, :files, "Click “Files” in the sidebar."),
  door(in_panel, :databases, "Click “Databases” in the sidebar."),
  door(in_panel, :mailboxes, "Click “Mail” in the sidebar."),
  door(in_panel, :installs, "Click “WordPress” in the sidebar."),
  door([:home], :backups, "On your domain’s card, open “Backup & Restore”."),
  door([:home], :php, "On your domain’s card, open “PHP”."),
  door([:home], :cron, "On your domain’s card, open “Scheduled Tasks”."),
  door([:home], :dns, "On your domain’s card, open “Hosting & DNS”, then “DNS”."),
  door([:home], :ssl, "On your domain’s card, open “SSL/TLS Certificates”."),
  door([:mailboxes], :mailbox, "Click your email address."),
  door([:mailbox], :spam, "Open the “Spam Filter” tab."),
  door([:spam], :mailbox, "Open the “General” tab."),
]

// DirectAdmin's menu is on every screen, so there's no need to go home between tools.
const direct_admin_doors: List<Door> = outer_doors(:direct_admin) + [
  door(in_panel, :home, "Click “Dashboard” in the menu."),
  door(in_panel, :files, "In the System Info & Files menu, choose “File Manager”."),
  door(in_panel, :backups, "In the Advanced Features menu, choose “Backup and Restore”."),
  door(in_panel, :cron, "In the Advanced Features menu, choose “Cron Jobs”."),
  door(in_panel, :installs, "In the Advanced Features menu, choose “WordPress Manager”."),
  door(in_panel, :databases, "In the Account Manager menu, choose “Databases”."),
  door(in_panel, :php, "In the Account Manager menu, choose “PHP Settings”."),
  door(in_panel, :dns, "In the Account Manager menu, choose “DNS Management”."),
  door(in_panel, :ssl, "In the Account Manager menu, choose “SSL Certificates”."),
  door(in_panel, :mailboxes, "In the E-mail Manager menu, choose “E-mail Accounts”."),
  door(in_panel, :spam, "In the E-mail Manager menu, choose “SpamAssassin Setup”."),
  door([:mailboxes], :mailbox, "Click “Edit” beside your address."),
]

pub fn doors(panel: Panel) -> [Door] {
  match panel {
    :cpanel => cpanel_doors
    :plesk => plesk_doors
    :direct_admin => direct_admin_doors
  }
}

// Whether the panel has a door between these screens, in just these words.
pub spec fn has_door(panel: Panel, from: Screen, to: Screen, text: Str) -> Bool {
  opaque

  any door in doors(panel) { door.from.has(from) and door.to == to and door.text == text }
}

// Whether the panel has any way from `start` to `goal` that takes at most this many doors.
pub spec fn is_within(panel: Panel, start: Screen, goal: Screen, most_doors: Int) -> Bool {
  opaque

  decreases max(most_doors + 1, 0)

  if most_doors < 0 { return false }
  start == goal or any door in doors(panel) {
    door.from.has(start) and is_within(panel, door.to, goal, most_doors - 1)
  }
}
