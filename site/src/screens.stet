// The places that a customer can be while she follows a reply.
import json { Json }

pub table Panel | label: Str {
  cpanel        | "cPanel"
  plesk         | "Plesk"
  direct_admin  | "DirectAdmin"
}

pub table Area | label: Str {
  outside      | "Outside"
  account      | "Client area"
  panel        | "Control panel"
  wordpress    | "WordPress"
}

pub table Screen | label: Str         | area: Area {
  signed_out     | "Signed out"       | :outside
  account        | "Client area"      | :account
  nameservers    | "Nameservers"      | :account
  cdn            | "CDN"              | :account
  services       | "Services"         | :account
  home           | "Panel home"       | :panel
  files          | "Files"            | :panel
  backups        | "Backups"          | :panel
  databases      | "Databases"        | :panel
  php            | "PHP settings"     | :panel
  cron           | "Scheduled jobs"   | :panel
  dns            | "DNS records"      | :panel
  ssl            | "Certificates"     | :panel
  mailboxes      | "Mailboxes"        | :panel
  mailbox        | "Mailbox settings" | :panel
  spam           | "Spam filter"      | :panel
  installs       | "WordPress sites"  | :panel
  dashboard      | "WP dashboard"     | :wordpress
  plugins        | "WP plugins"       | :wordpress
  permalinks     | "WP permalinks"    | :wordpress
}

pub Panel is Json
pub Screen is Json

pub fn Area.screens(self) -> List<Screen> { Screen.all.filter(screen => screen.area == self) }
