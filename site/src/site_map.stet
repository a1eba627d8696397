// How each control panel's screens are joined, and the words that take a customer along each link.
import ./screens { Area, Panel, Screen }

// One instruction that leads to `to`. A link in a menu can be followed from several screens.
pub data Link { from: List<Screen>, to: Screen, text: Text } where to != :signed_out

const in_account = Area.account.screens()
const in_panel = Area.panel.screens()
const in_wordpress = Area.wordpress.screens()

fn link(from: [Screen], to: Screen, text: Str) -> Link { Link { from, to, text } }

// The client area and WordPress are the same under every panel.
fn outer_links(panel: Panel) -> List<Link> {
  [
    link([:signed_out], :account, "Sign in to your client area."),
    link([:account], :home, "Click “Open {panel.label}”. It opens in a new tab."),
    link(in_account, :account, "Click “Overview” in the top bar."),
    link(in_account, :nameservers, "Click “Domains” in the top bar, then “Nameservers”."),
    link(in_account, :cdn, "Click “CDN” in the top bar."),
    link(in_account, :services, "Click “Services” in the top bar."),
    link(in_panel, :account, "Close the {panel.label} tab to return to your client area."),
    link([:installs], :dashboard, "Click “Log in” beside your site to open WordPress."),
    link(in_wordpress, :dashboard, "Click “Dashboard” in the WordPress menu."),
    link(in_wordpress, :plugins, "Click “Plugins” in the WordPress menu."),
    link(in_wordpress, :permalinks, "In the WordPress menu, choose “Settings”, then “Permalinks”."),
    link(in_wordpress, :installs, "Close the WordPress tab to return to {panel.label}."),
  ]
}

// In cPanel, nearly every trip passes through the Tools page.
const cpanel_links: List<Link> = outer_links(:cpanel) + [
  link(in_panel, :home, "Click “Tools” in the sidebar."),
  link(in_panel, :installs, "Click “WordPress Management” in the sidebar."),
  link([:home], :files, "Under Files, open “File Manager”."),
  link([:home], :backups, "Under Files, open “Backup”."),
  link([:home], :databases, "Under Databases, open “Manage My Databases”."),
  link([:home], :php, "Under Software, open “Select PHP Version”."),
  link([:home], :cron, "Under Advanced, open “Cron Jobs”."),
  link([:home], :dns, "Under Domains, open “Zone Editor”."),
  link([:home], :ssl, "Under Security, open “SSL/TLS Status”."),
  link([:home], :mailboxes, "Under Email, open “Email Accounts”."),
  link([:home], :spam, "Under Email, open “Spam Filters”."),
  link([:mailboxes], :mailbox, "Click “Manage” beside your address."),
  link([:mailbox], :mailboxes, "Click “Go Back” to see your mailboxes."),
]

// Plesk has a few tools in its sidebar, and the rest on the domain's card.
const plesk_links: List<Link> = outer_links(:plesk) + [
  link(in_panel, :home, "Click “Websites & Domains” in the sidebar."),
  link(in_panel, :files, "Click “Files” in the sidebar."),
  link(in_panel, :databases, "Click “Databases” in the sidebar."),
  link(in_panel, :mailboxes, "Click “Mail” in the sidebar."),
  link(in_panel, :installs, "Click “WordPress” in the sidebar."),
  link([:home], :backups, "On your domain’s card, open “Backup & Restore”."),
  link([:home], :php, "On your domain’s card, open “PHP”."),
  link([:home], :cron, "On your domain’s card, open “Scheduled Tasks”."),
  link([:home], :dns, "On your domain’s card, open “Hosting & DNS”, then “DNS”."),
  link([:home], :ssl, "On your domain’s card, open “SSL/TLS Certificates”."),
  link([:mailboxes], :mailbox, "Click your email address."),
  link([:mailbox], :spam, "Open the “Spam Filter” tab."),
  link([:spam], :mailbox, "Open the “General” tab."),
]

// DirectAdmin's menu is on every screen, so there's no need to go home between tools.
const direct_admin_links: List<Link> = outer_links(:direct_admin) + [
  link(in_panel, :home, "Click “Dashboard” in the menu."),
  link(in_panel, :files, "In the System Info & Files menu, choose “File Manager”."),
  link(in_panel, :backups, "In the Advanced Features menu, choose “Backup and Restore”."),
  link(in_panel, :cron, "In the Advanced Features menu, choose “Cron Jobs”."),
  link(in_panel, :installs, "In the Advanced Features menu, choose “WordPress Manager”."),
  link(in_panel, :databases, "In the Account Manager menu, choose “Databases”."),
  link(in_panel, :php, "In the Account Manager menu, choose “PHP Settings”."),
  link(in_panel, :dns, "In the Account Manager menu, choose “DNS Management”."),
  link(in_panel, :ssl, "In the Account Manager menu, choose “SSL Certificates”."),
  link(in_panel, :mailboxes, "In the E-mail Manager menu, choose “E-mail Accounts”."),
  link(in_panel, :spam, "In the E-mail Manager menu, choose “SpamAssassin Setup”."),
  link([:mailboxes], :mailbox, "Click “Edit” beside your address."),
]

pub fn links(panel: Panel) -> [Link] {
  match panel {
    :cpanel => cpanel_links
    :plesk => plesk_links
    :direct_admin => direct_admin_links
  }
}

// Whether the panel has a link between these screens, in just these words.
pub spec fn has_link(panel: Panel, from: Screen, to: Screen, text: Str) -> Bool {
  opaque

  any link in links(panel) { link.from.has(from) and link.to == to and link.text == text }
}

// Whether the panel has any way from `start` to `goal` that takes at most this many links.
pub spec fn is_within(panel: Panel, start: Screen, goal: Screen, most_links: Int) -> Bool {
  opaque

  decreases max(most_links + 1, 0)

  if most_links < 0 { return false }
  start == goal or any link in links(panel) {
    link.from.has(start) and is_within(panel, link.to, goal, most_links - 1)
  }
}
